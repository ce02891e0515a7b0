import ./example { example_settings }
import ./faults { faults_under, known_faults }
import ./helpers { measured }
import ./notes { Notes }
import ./questions { Sign }

test "a spacing that matches no part is the first to recheck, and then the rhythm" {
  answers = [measured(9_000), Answer.saw(:repeats), Answer.saw(:dent)]
  expect rechecks(known_faults, answers) == [[measured(9_000)], [Answer.saw(:repeats)]]
}

test "when the spacing matches a part, the eye is rechecked before the tape" {
  // The size rolls are 2,513 mm round, and only make streaks. Scattered holes would leave the match
  // to chance, so the rhythm comes last.
  answers = [Answer.saw(:repeats), measured(2_513), Answer.saw(:hole)]
  expect rechecks(known_faults, answers)
    == [[Answer.saw(:hole)], [measured(2_513)], [Answer.saw(:repeats)]]

  revived = fit_without([:saw(:hole)], known_faults, answers)
  expect parts_of(revived) == [:top_size_roll, :bottom_size_roll]
}

test "the answer that shuts out more faults is rechecked first" {
  // "Unbroken" shuts out the twelve faults that make holes, and "hole" the eleven unbroken ones.
  answers = [Answer.saw(:unbroken), Answer.saw(:hole)]
  expect rechecks(known_faults, answers) == [[Answer.saw(:unbroken)], [Answer.saw(:hole)]]
}

test "two answers are rechecked together when neither would do alone" {
  (unbroken, hole, steady) = (Answer.saw(:unbroken), Answer.saw(:hole), Answer.saw(:steady))
  tape = measured(9_000)
  expect rechecks(known_faults, [unbroken, hole, tape, steady])
    == [[hole, tape], [unbroken, tape], [unbroken, steady], [unbroken, hole]]
}

test "a lone wrong sign is offered, and withdrawing it brings the culprit back" {
  culprit = each(known_faults)
  var truth = Notes()
  for sign in culprit.signs { truth = truth.after(:saw(sign)) }
  if culprit.spacing() is some(range) { truth = truth.after(measured(range.low_mm)) }

  for sign in Sign.all.filter(it => not culprit.signs.has(it)) {
    answers = truth.after(:saw(sign)).answers
    if not remaining(known_faults, answers).is_empty() { continue }
    expect rechecks(known_faults, answers).has([Answer.saw(sign)])
    expect fit_without([:saw(sign)], known_faults, answers).has(culprit)
  }
}

test "twice a roll's size suggests a missed mark" {
  found = miscounts(Reading { distance_mm: 3_770 }, known_faults)
  expect found == [Miscount { gaps: 2, parts: [:calender_roll] }]
}

test "counting five marks as five gaps suggests four" {
  found = miscounts(Reading { distance_mm: 7_540, gaps: 5 }, known_faults)
  expect found == [Miscount { gaps: 4, parts: [:calender_roll] }]
}

test "one faint mark in five suggests one more gap" {
  found = miscounts(Reading { distance_mm: 7_540, gaps: 3 }, known_faults)
  expect found == [Miscount { gaps: 4, parts: [:calender_roll] }]
}

test "a miscount is judged by the ranges" {
  reading = Reading { distance_mm: 4_920 }
  expect miscounts(reading, known_faults) == []
  expect miscounts(reading, faults_under(example_settings))
    == [Miscount { gaps: 2, parts: [:breast_roll] }]
}
