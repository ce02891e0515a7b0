// The sizes that are worth showing beside a measurement.
import ./faults { Fault }
import ./machine { Part }
import ./notes { Notes }
import ./questions { Reading }
import ./suspects { is_true_of, parts_of, remaining, repeats_within }

pub data Comparison { key part: Part, miss_mm: Int, fits: Bool }

// Every repeating part that the reading allows, and the next size down and up, smallest first.
pub fn sizes_near(reading: Reading, faults: [Fault]) -> List<Comparison> {
  claim every part: Part {
    says_fits(result, part)
      == any fault in faults { fault.part == part and repeats_within(fault, reading) }
  }

  claim every size in result {
    size.part.turn_mm is some(turn_mm)
      and size.miss_mm == turn_mm * reading.gaps - reading.distance_mm
      and size.fits == (size.miss_mm.abs() <= reading.tolerance_mm)
  }

  repeating = parts_of(faults.filter(fault => fault.spacing_mm() is not none))
  all = repeating.filter_map(part => compare(part, reading)).sorted_by(it => it.miss_mm)
  prove every fault in faults {
    if repeats_within(fault, reading) { says_fits(all, fault.part) }
  }

  next_down = all.last_where(it => not it.fits and it.miss_mm < 0)?.miss_mm
  next_up = all.first_where(it => not it.fits and it.miss_mm > 0)?.miss_mm
  all.filter(it => it.fits or it.miss_mm == next_down or it.miss_mm == next_up)
}

fn compare(part: Part, reading: Reading) -> Comparison? {
  turn_mm = try part.turn_mm
  Comparison { part, miss_mm: reading.miss_mm(turn_mm), fits: reading.allows(turn_mm) }
}

spec fn says_fits(sizes: [Comparison], part: Part) -> Bool {
  any size in sizes { size.part == part and size.fits }
}

// The parts that stay whatever the tape reads, since their marks may be scattered.
pub fn kept_at_any_distance(faults: [Fault]) -> List<Part> {
  claim every part: Part {
    result.has(part) == any fault in faults { fault.part == part and fault.signs.has(:scattered) }
  }

  parts_of(faults.filter(fault => fault.signs.has(:scattered)))
}

// While a reading is typed, the gauge compares it with the faults that fit the other answers. The
// parts that it says fit, or would stay at any distance, are just those that stay when the reading
// is used, even in place of another.
pub proof fn the_gauge_names_what_stays(
  faults: [Fault],
  notes: Notes,
  reading: Reading,
  part: Part,
) {
  spec compared = remaining(faults, notes.after(:cant_tell(:spacing)).answers)
  spec kept = remaining(faults, notes.after(:measured(reading)).answers)
  claim parts_of(kept).has(part)
    == (says_fits(sizes_near(reading, compared), part) or kept_at_any_distance(compared).has(part))

  prove every fault in kept {
    compared.has(fault) and is_true_of(fault, :measured(reading))
  }

  prove every fault in compared { kept.has(fault) or not is_true_of(fault, :measured(reading)) }
}
