import ./example { example_settings }
import ./faults { faults_under }
import ./helpers { measured }
import ./suspects { remaining }

test "the spacing is still offered while a suspect doesn't repeat" {
  notes = Notes.of([measured(21_460)])
  suspects = remaining(faults_under(example_settings), notes.answers)
  expect tiebreakers(suspects, notes) == [:spacing] and not needs_narrower_stretch(suspects, notes)
}
