// The sizes that are worth showing beside a measurement.
import ./faults { Fault }
import ./machine { Part }
import ./notes { Notes }
import ./questions { Reading }
import ./settings { Range }
import ./suspects { is_true_of, parts_of, remaining, repeats_within }

pub data Comparison { key part: Part, range: Range, miss_mm: Int, fits: Bool }

// Every repeating part that the reading allows, and the next size down and up, smallest first.
pub fn sizes_near(reading: Reading, faults: [Fault]) -> List<Comparison> {
  claim every part: Part {
    says_fits(result, part)
      == any fault in faults { fault.part == part and repeats_within(fault, reading) }
  }

  claim every size in result {
    (any fault in faults { fault.part == size.part and fault.spacing() == size.range })
      and size.miss_mm == to_nearer_end(reading, size.range)
      and size.fits == (size.miss_mm.abs() <= reading.tolerance_mm)
  }

  var all = List<Comparison>()
  for fault in faults {
    size = compare(fault, reading) else continue
    if not all.has(size) { all.push(size) }
  }

  all.sort_by(it => (it.miss_mm, it.range.low_mm))
  prove every fault in faults {
    if repeats_within(fault, reading) { says_fits(all, fault.part) }
  }

  next_down = all.last_where(it => not it.fits and it.miss_mm < 0)?.miss_mm
  next_up = all.first_where(it => not it.fits and it.miss_mm > 0)?.miss_mm
  all.filter(it => it.fits or it.miss_mm == next_down or it.miss_mm == next_up)
}

fn compare(fault: Fault, reading: Reading) -> Comparison? {
  range = try fault.spacing()
  Comparison {
    part: fault.part,
    range,
    miss_mm: reading.miss_mm(range),
    fits: reading.allows(range),
  }
}

spec fn to_nearer_end(reading: Reading, range: Range) -> Int {
  to_low = range.low_mm * reading.gaps - reading.distance_mm
  to_high = range.high_mm * reading.gaps - reading.distance_mm
  if to_low > 0 { to_low } else if to_high < 0 { to_high } else { 0 }
}

spec fn says_fits(sizes: [Comparison], part: Part) -> Bool {
  any size in sizes { size.part == part and size.fits }
}

// The parts that stay whatever the tape reads, since their marks may be scattered.
pub fn kept_at_any_distance(faults: [Fault]) -> List<Part> {
  claim every part: Part {
    result.has(part) == any fault in faults { fault.part == part and fault.signs.has(:scattered) }
  }

  parts_of(faults.filter(fault => fault.signs.has(:scattered)))
}

// While a reading is typed, the gauge compares it with the faults that fit the other answers. The
// parts that it says fit, or would stay at any distance, are just those that stay when the reading
// is used, even in place of another.
pub proof fn the_gauge_names_what_stays(
  faults: [Fault],
  notes: Notes,
  reading: Reading,
  part: Part,
) {
  spec compared = remaining(faults, notes.after(:cant_tell(:spacing)).answers)
  spec kept = remaining(faults, notes.after(:measured(reading)).answers)
  claim parts_of(kept).has(part)
    == (says_fits(sizes_near(reading, compared), part) or kept_at_any_distance(compared).has(part))

  prove every fault in kept {
    compared.has(fault) and is_true_of(fault, :measured(reading))
  }

  prove every fault in compared { kept.has(fault) or not is_true_of(fault, :measured(reading)) }
}
