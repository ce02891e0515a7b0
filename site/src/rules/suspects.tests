import ./example { example_settings }
import ./faults { known_faults }
import ./helpers { measured }
import ./questions { Question }
import ./settings { standard }

fn parts_after(answers: [Answer]) -> List<Part> { parts_of(remaining(known_faults, answers)) }

test "someone who can't tell anything is left with every fault" {
  answers = Question.all.map(question => Answer.cant_tell(question))
  expect remaining(known_faults, answers) == known_faults
}

test "an exact match stays tied with the other sizes in its tolerance" {
  expect parts_after([:saw(:repeats), measured(2_827, tolerance_mm: 20)])
    == [:dandy_roll, :grooved_roll, :smooth_roll]
  expect parts_after([:saw(:repeats), measured(2_827, tolerance_mm: 15)])
    == [:dandy_roll, :grooved_roll]
  expect parts_after([:saw(:repeats), measured(2_827, tolerance_mm: 14)]) == [:dandy_roll]
}

test "twin rolls are tied at any tolerance, until the face separates them" {
  expect parts_after([:saw(:repeats), measured(2_513, tolerance_mm: 0)])
    == [:top_size_roll, :bottom_size_roll]
  expect parts_after([:saw(:repeats), measured(2_513, tolerance_mm: 0), :saw(:underside)])
    == [:bottom_size_roll]
}

test "one fault has to fit all of the answers" {
  // The headbox can make holes, and can make an unbroken mark, but no one fault does both.
  expect parts_after([:saw(:unbroken), :saw(:hole)]).is_empty()
}

test "a part is dismissed by the answer that takes its last fault" {
  headbox = faults_of(:headbox, standard)
  expect dismissal(headbox, [:saw(:scattered)]) is none

  answers: List<Answer> = [:saw(:scattered), :saw(:dent), :saw(:top)]
  expect dismissal(headbox, answers) == Dismissal { answer: :saw(:dent), last_faults: [headbox[0]] }
}

test "a measurement fits a range up to the very end of its tolerance" {
  (distance_mm, gaps, kept) = each(
    (2_460, 1, "breast_roll"),
    (2_427, 1, "breast_roll king_roll"),
    (2_426, 1, "king_roll"),
    (9_908, 4, "breast_roll"),
    (9_909, 4, ""),
  )
  answers: List<Answer> = [:saw(:repeats), :measured(Reading { distance_mm, gaps })]
  parts = parts_of(remaining(faults_under(example_settings), answers))
  expect parts.map(part => "{part.name}").join(" ") == kept
}

test "crossing off a part takes all of its faults, and no others" {
  part = each(Part.all)
  expect remaining(known_faults, [:clean(part)]) == known_faults.filter(fault => fault.part != part)
}
