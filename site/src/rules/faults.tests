test "every part has a fault, and no two of its faults share a title" {
  faults = faults_of(each(Part.all), standard)
  expect not faults.is_empty()
  expect Set.of(faults.map(fault => fault.title)).size == faults.size
}

test "every fault has an answer to every question" {
  fault = each(known_faults)
  for question in Question.all {
    expect fault.signs_for(question).is_empty() == (question == :spacing)
  }

  expect fault.signs_for(:rhythm).size == 1
  expect fault.signs.has(:repeats) == (fault.spacing() is not none)
}

test "a hole can be seen from both faces, so saying so can't clear a part that makes one" {
  fault = each(known_faults)
  expect fault.signs.has(:both) or not fault.signs.has(:hole)
}

test "every choice of answer fits some fault" {
  sign = each(Sign.all)
  expect known_faults.any(fault => fault.signs.has(sign))
}
