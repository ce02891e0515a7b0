import ./choosing { next_question }
import ./faults { known_faults }
import ./suspects { parts_of, remaining }

test "reading a sample truly leads to its culprit alone" {
  sample = each(all)
  var notes = Notes()
  while next_question(remaining(known_faults, notes.answers), notes) is some(question) {
    notes = notes.after(match (question, sample.tape) {
      (:spacing, some(tape)) => :measured(tape)
      else => :saw(sample.sign(question))
    })
  }

  expect parts_of(remaining(known_faults, notes.answers)) == [sample.culprit]
  expect sample.misread(notes).is_empty()
}

test "all of a sample's signs come from one of its culprit's faults" {
  sample = each(all)
  expect sample.signs.map(sign => sign.question) == Question.all.filter(it => it != :spacing)
  answers = sample.signs.map(sign => Answer.saw(sign))
  expect parts_of(remaining(known_faults, answers)).has(sample.culprit)
}

test "a wrong sign or distance is a misreading, and can't tell isn't" {
  notes = Notes().after(:saw(:top)).after(:saw(:hole)).after(:cant_tell(:light))
  expect all[0].misread(notes.after(:measured(Reading { distance_mm: 2_380 })))
    == [:question(:face), :question(:spacing)]
}
