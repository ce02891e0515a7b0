import ./helpers { exactly }

test "both ends of the tolerance count" {
  reading = Reading { distance_mm: 2_830, tolerance_mm: 20 }
  expect reading.allows(exactly(2_810)) and reading.allows(exactly(2_850))
  expect not reading.allows(exactly(2_809)) and not reading.allows(exactly(2_851))
}

test "four gaps leave a quarter of the tolerance for each" {
  reading = Reading { distance_mm: 11_320, tolerance_mm: 20, gaps: 4 }
  expect reading.allows(exactly(2_825)) and reading.allows(exactly(2_835))
  expect not reading.allows(exactly(2_824)) and not reading.allows(exactly(2_836))
}

test "a range is missed by the distance to its nearer end" {
  range = Range { low_mm: 2_447, high_mm: 2_472 }
  (distance_mm, gaps, miss_mm) =
    each((2_426, 1, 21), (2_427, 1, 20), (2_460, 1, 0), (9_908, 4, -20), (9_909, 4, -21))
  reading = Reading { distance_mm, gaps }
  expect reading.miss_mm(range) == miss_mm and reading.allows(range) == (miss_mm.abs() != 21)
}
