import ./faults { known_faults }
import ./suspects { remaining }

fn asked_after(answers: [Answer]) -> Question? {
  var notes = Notes()
  for answer in answers { notes.record(answer) }
  next_question(remaining(known_faults, notes.answers), notes)
}

test "the key opens with whether the mark repeats, and then how far apart" {
  expect asked_after([]) == Question.rhythm
  expect asked_after([:saw(:repeats)]) == Question.spacing
}

test "a split is what a question rules out on average" {
  // These are a hole and a dent from the dandy roll, the grooved roll's dent and the smooth roll's
  // hole. Either shape rules out two.
  tied = remaining(known_faults, [:measured(Reading { distance_mm: 2_827 })])
  expect average_ruled_out(:shape, tied) == 2.0

  // They're pale, dark, even and pale, which rule out 2, 3, 3 and 2.
  expect average_ruled_out(:light, tied) == 2.5

  // "Top" rules out 1, "both" 2 and "underside" 3. The holes give either of two answers, so the
  // four average 1.5, 1, 1 and 2.5.
  expect average_ruled_out(:face, tied) == 1.5
  expect average_ruled_out(:track, tied) == 0.0
}

test "twin rolls are asked about the face, which is all that separates them" {
  size_rolls = Answer.measured(Reading { distance_mm: 2_513 })
  expect asked_after([size_rolls]) == Question.face
  expect asked_after([size_rolls, :cant_tell(:face)]) is none
}

test "nobody is asked to measure marks that don't repeat" {
  rhythm = each(Answer.saw(:scattered), Answer.saw(:unbroken))
  expect split(:spacing, remaining(known_faults, [rhythm])) == 0
}

// Follows every path that true answers can take, and checks where each ends.
fn trace_to_the_end(culprit: Fault, notes: Notes) {
  suspects = remaining(known_faults, notes.answers)
  if next_question(suspects, notes) is some(question) {
    for answer in likely_answers(culprit, question) + [Answer.cant_tell(question)] {
      trace_to_the_end(culprit, notes.after(answer))
    }

    return
  }

  expect suspects.has(culprit)

  // The key may only stop when nothing that's left to ask could separate the suspects.
  for question in Question.all.filter(open => notes.answer_to(open) is none) {
    answers = suspects.flat_map(suspect => likely_answers(suspect, question))
    expect remaining(suspects, answers) == suspects
  }
}

test "any mix of true answers and doubts ends with the culprit, and with nothing left to ask" {
  trace_to_the_end(each(known_faults), Notes())
}

// Whether some run of true answers to the key's questions ends with this fault alone.
fn can_single_out(culprit: Fault, notes: Notes) -> Bool {
  suspects = remaining(known_faults, notes.answers)
  question = next_question(suspects, notes) else return suspects == [culprit]
  likely_answers(culprit, question).any(answer => can_single_out(culprit, notes.after(answer)))
}

test "every fault can be singled out" {
  expect known_faults.filter(fault => not can_single_out(fault, Notes())) == []
}
