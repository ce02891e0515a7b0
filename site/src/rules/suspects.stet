// Which faults the answers leave under suspicion, and why a part has been ruled out.
import ./faults { Fault, faults_of, faults_under }
import ./machine { Part }
import ./questions { Answer, Reading }
import ./settings { Settings, stretched }

pub fn fits(fault: Fault, answer: Answer) -> Bool {
  claim result == is_true_of(fault, answer)

  match answer {
    :saw(sign) => fault.signs.has(sign)
    :measured(reading) => fault.signs.has(:scattered) or size_fits(fault, reading)
    :cant_tell(_) => true
    :clean(part) => fault.part != part
  }
}

// Whether the fault repeats at a spacing that the reading allows.
pub fn size_fits(fault: Fault, reading: Reading) -> Bool {
  claim result == repeats_within(fault, reading)

  fault.spacing() is some(spacing) and reading.allows(spacing)
}

// The faults that fit every answer. They keep their order, since a closer fit isn't a better one.
pub fn remaining(faults: [Fault], answers: [Answer]) -> List<Fault> {
  claim every fault in result { faults.has(fault) }
  claim every fault in faults {
    result.has(fault) == every answer in answers { fits(fault, answer) }
  }

  faults.filter(fault => answers.all(answer => fits(fault, answer)))
}

pub fn parts_of(faults: [Fault]) -> List<Part> {
  claim every part: Part {
    result.has(part) == any fault in faults { fault.part == part }
  }

  Part.all.filter(part => faults.any(fault => fault.part == part))
}

// The answer that ruled out the last of some faults, with those that had lasted until then.
pub data Dismissal { answer: Answer, last_faults: List<Fault> }

// Given one part's faults, this is why the part is out. It's none while the part is a suspect.
pub fn dismissal(faults: [Fault], answers: [Answer]) -> Dismissal? {
  claim if not faults.is_empty() {
    (result is none) == not remaining(faults, answers).is_empty()
  }

  claim if result is some(found) {
    answers.has(found.answer)
      and not found.last_faults.is_empty()
      and every fault in found.last_faults { faults.has(fault) and not fits(fault, found.answer) }
  }

  // They're all of the faults that had lasted until that answer.
  claim if result is some(found) {
    any at in 0..answers.size {
      answers[at] == found.answer and found.last_faults == remaining(faults, answers[..at])
    }
  }

  for at, answer in answers {
    last_faults = remaining(faults, answers[..at])
    if not last_faults.is_empty() and not last_faults.any(fault => fits(fault, answer)) {
      return Dismissal { answer, last_faults }
    }
  }

  none
}

// A reason is worked out from one part's faults, and the suspects from all of them. They agree.
pub proof fn a_part_has_a_reason_just_when_it_is_out(
  settings: Settings,
  answers: [Answer],
  part: Part,
) {
  spec suspects = remaining(faults_under(settings), answers)
  claim (dismissal(faults_of(part, settings), answers) is none) == parts_of(suspects).has(part)

  spec left = remaining(faults_of(part, settings), answers)
  prove if left.first() is some(fault) { fault.part == part and suspects.has(fault) }
  prove every fault in suspects { fault.part != part or left.has(fault) }
}

pub proof fn cant_tell_eliminates_nothing(faults: [Fault], answers: [Answer], at: Size) {
  claim if answers.get(at) is some(:cant_tell(_)) {
    every fault in faults {
      remaining(faults, answers[..at + 1]).has(fault) == remaining(faults, answers[..at]).has(fault)
    }
  }
}

// A measurement keeps every suspect that's within its tolerance, however much closer another is,
// and otherwise only those whose marks are scattered.
pub proof fn sizes_within_tolerance_stay_tied(faults: [Fault], answers: [Answer], at: Size) {
  claim if answers.get(at) is some(:measured(tape)) {
    every fault in remaining(faults, answers[..at]) {
      remaining(faults, answers[..at + 1]).has(fault) == could_read(fault, tape)
    }
  }
}

// The harm to avoid is sending someone away from the part that's really at fault.
pub proof fn true_answers_keep_the_culprit(faults: [Fault], answers: [Answer], culprit: Fault) {
  require faults.has(culprit)
  require every answer in answers { is_true_of(culprit, answer) }
  claim parts_of(remaining(faults, answers)).has(culprit.part)
}

// The same harm, told from the paper and without ranges. The marks are really `length / scale` mm
// apart in all, which can be any fraction. That's the part's size for each gap, with a stretch
// that's within the settings, and the tape is off by no more than its tolerance.
pub proof fn a_stretch_within_the_settings_keeps_the_culprit(
  settings: Settings,
  answers: [Answer],
  culprit: Fault,
  tape: Reading,
  length: Int,
  scale: Int,
) {
  spec stretch = settings.stretch(culprit.part.section)

  require faults_under(settings).has(culprit) and culprit.signs.has(:repeats) and scale > 0
  require settings.size_mm(culprit.part) is some(size_mm)
    and size_mm * (1_000 + stretch.least) * tape.gaps * scale <= 1_000 * length
    and 1_000 * length <= size_mm * (1_000 + stretch.most) * tape.gaps * scale
  require (tape.distance_mm - tape.tolerance_mm) * scale <= length
  require length <= (tape.distance_mm + tape.tolerance_mm) * scale
  require every answer in answers { answer == :measured(tape) or is_true_of(culprit, answer) }

  claim parts_of(remaining(faults_under(settings), answers)).has(culprit.part)

  if settings.size_mm(culprit.part) is some(size_mm) {
    spec range = stretched(size_mm, stretch)
    prove culprit.range == range
    prove range.low_mm * tape.gaps * scale <= length
    prove length <= range.high_mm * tape.gaps * scale
    prove range.low_mm * tape.gaps <= tape.distance_mm + tape.tolerance_mm
    prove tape.distance_mm - tape.tolerance_mm <= range.high_mm * tape.gaps
  }
}

// Whether someone could truthfully give this answer about the culprit.
pub spec fn is_true_of(culprit: Fault, answer: Answer) -> Bool {
  match answer {
    :saw(sign) => any left in culprit.signs { left == sign }
    :measured(tape) => could_read(culprit, tape)
    :cant_tell(_) => true
    :clean(part) => part != culprit.part
  }
}

// Whether a tape that's off by no more than its tolerance could give this reading. Scattered
// marks can be any distance apart.
spec fn could_read(fault: Fault, tape: Reading) -> Bool {
  fault.signs.has(:scattered) or repeats_within(fault, tape)
}

pub spec fn repeats_within(fault: Fault, tape: Reading) -> Bool {
  range = fault.range else return false
  fault.signs.has(:repeats)
    and range.low_mm * tape.gaps <= tape.distance_mm + tape.tolerance_mm
    and tape.distance_mm - tape.tolerance_mm <= range.high_mm * tape.gaps
}
