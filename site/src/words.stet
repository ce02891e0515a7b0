// How the page puts sizes, lists and answers into words.
import ./rules/machine { Part }

pub fn millimeters(length: Int) -> Text { "{length.with_commas()} mm" }

pub fn size_of(part: Part) -> Text {
  turn_mm = part.turn_mm else return "Doesn’t turn"
  "{millimeters(turn_mm)} {if part.is_loop() { "loop" } else { "round" }}"
}
