// The machine, with a label for each part.
import ../drawing/layout
import ../inquiry
import ../rules/machine { Part, Section }
import ../spotlight { Spotlight }
import ../words
import ./part_card { PartCard }
import ./side_view { SideView }

pub view Figure() {
  var opened: Part? = none

  <figure>
    <div class="scroller">
      <div class="plate">
        <ul class="sections">
          for section in Section.all { <SectionTally section={section}/> }
        </ul>
        <div class="labels above">
          for part in layout.labels_above { <Label part={part} on.open={@opened = part}/> }
        </div>
        <SideView on.open={@opened = value}/>
        <div class="labels below">
          for part in layout.labels_below { <Label part={part} on.open={@opened = part}/> }
        </div>
      </div>
    </div>
    <figcaption>
      if spotlight.current is some(shown) {
        {explanation(shown)}
      } else {
        "Parts in color are still suspects. Press any part to see how it can mark the sheet."
      }
    </figcaption>
  </figure>
  if @opened is some(part) { <PartCard part={part} on.close={@opened = none}/> }
}

fn explanation(shown: Spotlight) -> Text {
  name = words.name(shown.part)
  match (shown.rhythm, shown.part.turn_mm) {
    (:repeats, some(turn_mm)) => {
      opening = if shown.is_example { "For example, a" } else { "A" }
      "{opening} flaw on the {name} prints once a turn, so its marks are {words.millimeters(turn_mm)} apart."
    }
    (:unbroken, _) =>
      "A fault at the {name} that never lets up draws one line, all the way to the reel."
    else => "Trouble that comes and goes at the {name} leaves marks with no rhythm."
  }
}

view SectionTally(section: Section) {
  live count = inquiry.suspect_parts.count(part => part.section == section)

  <li>
    <span class="kicker">{section.label}</span>
    <span class="tally">
      if @count == 0 { "Ruled out" } else { "{words.parts(@count)} left" }
    </span>
  </li>
}

view Label(part: Part, on.open) {
  live reason = inquiry.reason_against(part)

  <button
    class="plain label"
    class.out={@reason is not none}
    id="label-{part.name}"
    aria-haspopup="dialog"
    on.click={on.open()}
    on.pointerenter={spotlight.point_at(part)}
    on.pointerleave={spotlight.point_at(none)}
  >
    <b>{part.label}</b>
    if @reason is not none { <i class="sr-only">"Ruled out."</i> }
    <span>{@reason else words.size_of(part)}</span>
  </button>
}
