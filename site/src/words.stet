// How the page puts sizes, questions, answers and reasons into words.
import ./rules/faults { Fault }
import ./rules/machine { Part }
import ./rules/questions { Answer, Question, Reading, Sign, Subject }
import ./rules/settings { Range, Settings, Stretch, percent }

pub fn millimeters(length: Int) -> Text { "{length.with_commas()} mm" }

pub fn extent(range: Range) -> Text {
  if range.low_mm == range.high_mm { return millimeters(range.low_mm) }
  "{range.low_mm.with_commas()} to {millimeters(range.high_mm)}"
}

pub fn stretch(given: Stretch) -> Text {
  if given == Stretch {} { return "no stretch" }
  if given.least == given.most { return "{percent(given.most)}% stretch" }
  "{percent(given.least)}% to {percent(given.most)}% stretch"
}

pub fn parts(count: Int) -> Text { count.with_noun("part", "parts") }

// Joins items as in "a, b or c".
pub fn listed(items: [Text], conjunction: Str) -> Text {
  if items.size <= 1 { return items.join("") }
  "{items[..items.size - 1].join(", ")} {conjunction} {items[items.size - 1]}"
}

// The part's name, for the middle of a sentence.
pub fn name(part: Part) -> Text { part.label.lower_ascii() }

// A few parts are named, and more are only counted.
pub fn named(group: [Part]) -> Text {
  if group.size > 3 { return parts(group.size) }
  listed(group.map(part => "the {name(part)}"), "and")
}

pub fn size_of(part: Part, settings: Settings) -> Text {
  turn_mm = settings.size_mm(part) else return "Doesn’t turn"
  "{millimeters(turn_mm)} {if part.is_loop() { "loop" } else { "round" }}"
}

pub fn reading(tape: Reading) -> Text {
  span = if tape.gaps > 1 { " over {tape.gaps} gaps" } else { "" }
  "{tape.distance_mm.with_commas()} ± {millimeters(tape.tolerance_mm)}{span}"
}

pub const cross_off = "Looked, it’s clean"

pub fn given(answer: Answer) -> Text {
  match answer {
    :saw(sign) => choice(sign)
    :measured(tape) => reading(tape)
    :cant_tell(_) => "Can’t tell"
    :clean(_) => "Looked clean"
  }
}

pub fn subject(about: Subject) -> Text {
  match about {
    :question(question) => topic(question)
    :part(part) => part.label
  }
}

pub table topic(question: Question) -> Str {
  :rhythm  => "Rhythm"
  :spacing => "Spacing"
  :shape   => "Shape"
  :face    => "Face"
  :surface => "Surface"
  :light   => "Backlight"
  :track   => "Position"
}

pub table prompt(question: Question) -> Str {
  :rhythm  => "Does the mark repeat?"
  :spacing => "How far apart are the marks?"
  :shape   => "Is it a hole, a dent or a streak?"
  :face    => "Which face shows it?"
  :surface => "What is its surface like?"
  :light   => "How does it look against the light?"
  :track   => "Does it keep its distance from the edge?"
}

pub fn advice(question: Question, settings: Settings) -> Text {
  match question {
    :rhythm => "Look along the whole strip. If it has just one mark, you can’t tell: a felt may come round only every {millimeters(settings.longest_felt_mm())}."
    :spacing => "Lay the tape from one mark to the same point of a later one. Spanning several gaps gives a sharper answer."
    :shape => "Go by the clearest mark on the strip."
    :face => "Turn the strip over. The underside is the one that lay on the wire. For a hole, go by where its edge is lifted."
    :surface =>
      "Tilt the strip under a lamp, and run a finger over the mark. For a hole, try its rim."
    :light => "Hold the strip up to a lamp. For a hole, judge the paper just round it."
    :track => "Measure in from the same edge at several places. A roll stays put, while a felt or wire is steered from side to side."
  }
}

pub table choice(sign: Sign) -> Str {
  :repeats   => "Evenly spaced"
  :scattered => "Scattered"
  :unbroken  => "Unbroken"
  :hole      => "A hole"
  :dent      => "A dent"
  :streak    => "A streak"
  :top       => "The top"
  :underside => "The underside"
  :both      => "Both alike"
  :glazed    => "Glazed"
  :rough     => "Rough"
  :plain     => "Unchanged"
  :pale      => "Paler"
  :dark      => "Darker"
  :even      => "No different"
  :steady    => "Holds one line"
  :wanders   => "Wanders"
}

pub table meaning(sign: Sign) -> Str {
  :repeats   => "It comes back at one distance."
  :scattered => "It comes back with no rhythm."
  :unbroken  => "It runs the length of the strip."
  :hole      => "It goes right through."
  :dent      => "It’s pressed in, but not through."
  :streak    => "It’s a line or a smear."
  :top       => "It’s clearer on the top face."
  :underside => "It’s clearer on the wire side."
  :both      => "It’s as clear on either face."
  :glazed    => "It’s shinier than the sheet."
  :rough     => "Its fibers are lifted or scuffed."
  :plain     => "It has the sheet’s own finish."
  :pale      => "More light comes through."
  :dark      => "Less light comes through."
  :even      => "The light comes through evenly."
  :steady    => "It’s always as far from the edge."
  :wanders   => "It shifts across the sheet."
}

table fragment(sign: Sign) -> Text {
  :repeats   => "repeat"
  :scattered => "be scattered"
  :unbroken  => "run unbroken"
  :hole      => "a hole"
  :dent      => "a dent"
  :streak    => "a streak"
  :top       => "on top"
  :underside => "underneath"
  :both      => "on both faces"
  :glazed    => "glazed"
  :rough     => "rough"
  :plain     => "unchanged"
  :pale      => "paler"
  :dark      => "darker"
  :even      => "no different"
  :steady    => "hold one line"
  :wanders   => "wander sideways"
}

// Why these faults, which are all one part's, don't fit an answer. Against a sign or a measurement,
// it says what they'd show instead.
pub fn reason(faults: [Fault], answer: Answer, settings: Settings) -> Text {
  match answer {
    :saw(sign) => sign_reason(faults, sign.question)
    :measured(tape) => spacing_reason(faults, tape, settings)
    :clean(_) => "Looked at: clean"
    :cant_tell(_) => panic("can't tell rules nothing out")
  }
}

fn sign_reason(faults: [Fault], question: Question) -> Text {
  signs = question.signs().filter(sign => faults.any(fault => fault.signs.has(sign)))
  instead = listed(signs.map(fragment), "or")
  match question {
    :shape => "Would leave {instead}"
    :face => "Would show {instead}"
    :surface => "Surface would be {instead}"
    :light => "Backlit, would be {instead}"
    :rhythm | :spacing | :track => "Would {instead}"
  }
}

// Where the sheet doesn't stretch, a part's range is just its size.
fn spacing_reason(faults: [Fault], tape: Reading, settings: Settings) -> Text {
  for fault in faults {
    range = fault.spacing() else continue
    is_stretched = settings.stretch(fault.part.section) != Stretch {}
    instead = if is_stretched { extent(range) } else { size_of(fault.part, settings) }
    return "Too {if tape.miss_mm(range) > 0 { "big" } else { "small" }}: {instead}"
  }

  "Wouldn’t repeat"
}

expect listed(["a"], "or") == "a"
expect listed(["a", "b", "c"], "or") == "a, b or c"
