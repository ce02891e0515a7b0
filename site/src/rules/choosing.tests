import ./example { example_settings }
import ./faults { faults_under, known_faults }
import ./follow_ups { tiebreakers }
import ./recheck { rechecks }
import ./settings { Setting, Settings }
import ./suspects { remaining }

fn asked_after(answers: [Answer]) -> Question? {
  notes = Notes.of(answers)
  next_question(remaining(known_faults, notes.answers), notes)
}

test "the key opens with whether the mark repeats, and then how far apart" {
  expect asked_after([]) == Question.rhythm
  expect asked_after([:saw(:repeats)]) == Question.spacing
}

test "a split is what a question rules out on average" {
  // These are a hole and a dent from the dandy roll, the grooved roll's dent and the smooth roll's
  // hole. Either shape rules out two.
  tied = remaining(known_faults, [:saw(:repeats), :measured(Reading { distance_mm: 2_827 })])
  expect average_ruled_out(:shape, tied) == 2.0

  // They're pale, dark, even and pale, which rule out 2, 3, 3 and 2.
  expect average_ruled_out(:light, tied) == 2.5

  // "Top" rules out 1, "both" 2 and "underside" 3. The holes give either of two answers, so the
  // four average 1.5, 1, 1 and 2.5.
  expect average_ruled_out(:face, tied) == 1.5
  expect average_ruled_out(:track, tied) == 0.0
}

type FaultNumber = Int where 0 <= it < known_faults.size

// The chance that the culprit's answer rules the other fault out, straight from their signs.
fn chance_of_ruling_out(culprit: Fault, other: Fault, question: Question) -> F64 {
  if question == :spacing {
    if culprit.signs.has(:unbroken) or other.signs.has(:scattered) { return 0.0 }
    if culprit.signs.has(:scattered) { return 1.0 }
    apart_mm = (Int(culprit.part.turn_mm else 0) - Int(other.part.turn_mm else 0)).abs()
    if not other.signs.has(:repeats) or apart_mm > 40 { return 1.0 }

    // Of a short, a right and a long reading, the one that errs away from the other size clears it
    // first.
    return if apart_mm > 20 { 2.0 / 3.0 } else if apart_mm > 0 { 1.0 / 3.0 } else { 0.0 }
  }

  signs = culprit.signs.filter(sign => sign.question == question)
  F64(signs.count(sign => not other.signs.has(sign))) / F64(signs.size)
}

test "the average agrees with a plain sum of chances" (numbers: [FaultNumber], question: Question) {
  suspects = numbers.map(number => known_faults[number])
  var expected = 0.0
  for culprit in suspects {
    for other in suspects {
      expected += chance_of_ruling_out(culprit, other, question) / F64(suspects.size)
    }
  }

  expect average_ruled_out(question, suspects).is_near(expected, 0.000001)
}

test "the tape is taken to read a range's middle, or 20 mm outside either end" {
  // The top felt's range is 21,440 to 21,548, and the bottom felt's 21,380 to 21,487. Of 21,420,
  // 21,494 and 21,568 only the last clears the other felt, and of 21,360, 21,433 and 21,507 only
  // the first.
  felts = remaining(faults_under(example_settings), [:saw(:repeats), usual_reading(21_460)])
  expect likely_answers(felts[1], :spacing)
    == [usual_reading(21_360), usual_reading(21_433), usual_reading(21_507)]
  expect average_ruled_out(:spacing, felts).is_near(1.0 / 3.0, 0.000001)
}

test "under any settings, a true reading of a stretched sheet ends with the culprit" (
  chosen: [Setting],
  number: FaultNumber,
  share: u8,
) {
  settings = Settings.of(chosen)
  all = faults_under(settings)
  culprit = all[number]
  stretch = settings.stretch(culprit.part.section)
  tenths = F64(stretch.least) + F64(stretch.most - stretch.least) * F64(share) / 255.0
  real_mm = 3.0 * F64(settings.size_mm(culprit.part) else 700) * (1.0 + tenths / 1_000.0)
  tape = Reading { distance_mm: real_mm.round().to_int_clamped(), tolerance_mm: 1, gaps: 3 }

  var notes = Notes()
  while next_question(remaining(all, notes.answers), notes) is some(question) {
    notes = notes.after(
      if question != :spacing {
        :saw(culprit.signs_for(question)[0])
      } else if culprit.signs.has(:unbroken) {
        :cant_tell(:spacing)
      } else {
        :measured(tape)
      }
    )
  }

  expect remaining(all, notes.answers).has(culprit)
}

test "a sign that a fault lists twice is no likelier for it" {
  either = Fault { part: :wire, title: "", signs: [:hole, :hole, :dent], check: "" }
  expect average_ruled_out(:shape, [either, Fault { ..either, signs: [:dent] }]) == 0.25
}

test "twin rolls are asked about the face, which is all that separates them" {
  size_rolls = Answer.measured(Reading { distance_mm: 2_513 })
  expect asked_after([:saw(:repeats), size_rolls]) == Question.face
  expect asked_after([:saw(:repeats), size_rolls, :cant_tell(:face)]) is none
}

test "nobody is asked to measure marks that don't repeat" {
  rhythm = each(Answer.saw(:scattered), Answer.saw(:unbroken))
  expect split(:spacing, remaining(known_faults, [rhythm])) == 0
}

// How someone measures: across so many gaps, with a tape that reads `error_mm` too far.
data Tape { gaps: Int = 1, tolerance_mm: Int = 20, error_mm: Int = 0 }

const careful_tapes: List<Tape> = [
  Tape {},
  Tape { error_mm: -20 },
  Tape { error_mm: 20 },
  Tape { tolerance_mm: 0 },
  Tape { gaps: 2, error_mm: -20 },
  Tape { gaps: 4, error_mm: 20 },
  Tape { gaps: 20, tolerance_mm: 200, error_mm: -200 },
]

const rough_tapes: List<Tape> = [
  Tape { tolerance_mm: 500, error_mm: -500 },
  Tape { gaps: 3, tolerance_mm: 9_999, error_mm: 9_999 },
]

// What someone could answer about this fault. It's kept apart from `likely_answers`, which it
// checks.
fn answers_about(culprit: Fault, question: Question, tape: Tape) -> List<Answer> {
  if question != :spacing {
    return culprit.signs.filter(sign => sign.question == question).map(sign => Answer.saw(sign))
  }

  gap_lengths(culprit).map(gap_mm => {
    distance_mm = gap_mm * tape.gaps + tape.error_mm
    Answer.measured(Reading { distance_mm, tolerance_mm: tape.tolerance_mm, gaps: tape.gaps })
  })
}

// Scattered marks may miss every part's size, or land on one by chance.
fn gap_lengths(culprit: Fault) -> List<Int> {
  if culprit.signs.has(:scattered) { return [700, 3_150] }
  if culprit.signs.has(:repeats) and culprit.part.turn_mm is some(mm) { [Int(mm)] } else { [] }
}

// Follows every path that true answers can take, and checks where each ends.
fn trace_to_the_end(culprit: Fault, tapes: [Tape], notes: Notes) {
  suspects = remaining(known_faults, notes.answers)
  if next_question(suspects, notes) is some(question) {
    answers = tapes.flat_map(tape => answers_about(culprit, question, tape))
    for answer in Set.of(answers + [Answer.cant_tell(question)]) {
      trace_to_the_end(culprit, tapes, notes.after(answer))
    }

    return
  }

  expect suspects.has(culprit)

  // The key may only stop when nothing that's left to ask could separate the suspects.
  for question in Question.all.filter(open => notes.answer_to(open) is none) {
    answers =
      suspects.flat_map(suspect => answers_about(suspect, question, Tape { tolerance_mm: 0 }))
    expect remaining(suspects, answers) == suspects
  }

  // A closer measurement is offered just when one to the millimeter could separate them.
  closest = suspects.flat_map(suspect => answers_about(suspect, :spacing, Tape { tolerance_mm: 0 }))
  expect tiebreakers(suspects, notes).has(:spacing) == (remaining(suspects, closest) != suspects)
}

test "any mix of true answers and can't tell ends with the culprit, and with nothing left to ask" {
  trace_to_the_end(each(known_faults), careful_tapes + rough_tapes, Notes())
}

// Whether some run of true answers to the key's questions ends with just the faults in `goal`.
fn can_end_with(goal: [Fault], culprit: Fault, tape: Tape, notes: Notes) -> Bool {
  suspects = remaining(known_faults, notes.answers)
  question = next_question(suspects, notes) else return suspects == goal
  answers = answers_about(culprit, question, tape)
  answers.any(answer => can_end_with(goal, culprit, tape, notes.after(answer)))
}

test "every fault but one pair can be singled out, even by a reading at the edge of its tolerance" {
  tape = each(careful_tapes)
  alike = known_faults.filter(fault => not can_end_with([fault], fault, tape, Notes()))
  expect alike.map(fault => fault.title) == ["A nick in the doctor blade", "A scored shell"]
  expect alike.all(fault => can_end_with(alike, fault, tape, Notes()))
}

test "a reading just past its tolerance loses the culprit, and is offered if nothing then fits" {
  culprit = each(known_faults.filter(fault => fault.signs.has(:repeats)))
  tape = Tape { gaps: each(1, 4), error_mm: each(-21, 21) }
  notes = Notes.of(Question.all.map(question => answers_about(culprit, question, tape)[0]))
  suspects = remaining(known_faults, notes.answers)
  expect not suspects.has(culprit)
  if suspects.is_empty() {
    expect next_question(suspects, notes) is none
    expect rechecks(known_faults, notes.answers).has(answers_about(culprit, :spacing, tape))
  }
}
