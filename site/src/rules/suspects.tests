import ./questions { Question }

fn parts_after(answers: [Answer]) -> List<Part> { parts_of(remaining(known_faults, answers)) }

fn measured(distance_mm: u16, tolerance_mm: u8) -> Answer {
  :measured(Reading { distance_mm, tolerance_mm })
}

test "someone who can't tell anything is left with every fault" {
  shrugs = Question.all.map(question => Answer.cant_tell(question))
  expect remaining(known_faults, shrugs) == known_faults
}

test "an exact match stays tied with the other sizes in its tolerance" {
  expect parts_after([:saw(:repeats), measured(2_827, 20)])
    == [:dandy_roll, :grooved_roll, :smooth_roll]
  expect parts_after([:saw(:repeats), measured(2_827, 15)]) == [:dandy_roll, :grooved_roll]
  expect parts_after([:saw(:repeats), measured(2_827, 14)]) == [:dandy_roll]
}

test "twin rolls are tied at any tolerance, until the face separates them" {
  expect parts_after([:saw(:repeats), measured(2_513, 0)]) == [:top_size_roll, :bottom_size_roll]
  expect parts_after([:saw(:repeats), measured(2_513, 0), :saw(:underside)]) == [:bottom_size_roll]
}

test "one fault has to fit all of the answers" {
  // The headbox can make holes, and can make an unbroken mark, but no one fault does both.
  expect parts_after([:saw(:unbroken), :saw(:hole)]).is_empty()
}

test "a part is dismissed by the answer that takes its last fault" {
  headbox = faults_of(:headbox)
  expect dismissal(headbox, [:saw(:scattered)]) is none

  answers: List<Answer> = [:saw(:scattered), :saw(:dent), :saw(:top)]
  expect dismissal(headbox, answers) == Dismissal { answer: :saw(:dent), last_faults: [headbox[0]] }
}
