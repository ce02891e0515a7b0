import ./faults { faults_under, known_faults }
import ./helpers { exactly }
import ./settings { Settings, Stretch }

test "the gauge lists what fits and the next size each way, smallest first" (reading: Reading) {
  check_gauge(reading)
}

test "a size leaves the fitting ones a millimeter past either end of the tolerance" {
  part = each(Part.all.filter(it => it != :headbox))
  turn_mm = Int(part.turn_mm else 0)
  for gaps in [1, 2, 20] {
    for error_mm in [-21, -20, 20, 21] {
      reading = Reading { distance_mm: turn_mm * gaps + error_mm, gaps }
      check_gauge(reading)
      expect sizes_near(reading, known_faults).has(Comparison {
        part,
        range: exactly(turn_mm),
        miss_mm: -error_mm,
        fits: error_mm.abs() == 20,
      })
    }
  }
}

// A size that misses is listed unless another misses by less on the same side.
fn check_gauge(reading: Reading) {
  misses = Part.all.filter_map(part => Int(try part.turn_mm) * reading.gaps - reading.distance_mm)
  edge = reading.tolerance_mm
  listed =
    misses.filter(miss => not misses.any(other => edge < other < miss or miss < other < -edge))
  expect sizes_near(reading, known_faults).map(size => size.miss_mm) == listed.sorted()
}

test "a part whose suspected faults don't repeat isn't compared" {
  scattered = remaining(known_faults, [:saw(:scattered)])
  expect sizes_near(Reading { distance_mm: 2_827 }, scattered).is_empty()
}

test "ranges that hold the reading come smallest first, between the nearest that miss" {
  // The couch roll is smaller than the granite roll, but its range ends nearer, at 3,457 mm.
  loose = Settings.of([
    :stretch(:forming, Stretch { least: 0, most: 100 }),
    :size(:breast_roll, 3_400),
    :size(:dandy_roll, 3_300),
  ])
  sizes = sizes_near(Reading { distance_mm: 3_500 }, faults_under(loose))
  expect sizes.map(size => (size.part, size.miss_mm)) == [
    (:couch_roll, -43), (:dandy_roll, 0), (:breast_roll, 0), (:top_dryers, 1_212),
    (:bottom_dryers, 1_212),
  ]
}
