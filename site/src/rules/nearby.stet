// The sizes that are worth showing beside a measurement.
import ./faults { Fault }
import ./machine { Part }
import ./questions { Reading }
import ./suspects { parts_of }

pub data Comparison { key part: Part, miss_mm: Int, fits: Bool }

// Every repeating part that the reading allows, and the next size down and up, smallest first.
pub fn sizes_near(reading: Reading, faults: [Fault]) -> List<Comparison> {
  repeating = parts_of(faults.filter(fault => fault.spacing_mm() is not none))
  all = repeating.filter_map(part => compare(part, reading)).sorted_by(it => it.miss_mm)
  next_down = all.last_where(it => not it.fits and it.miss_mm < 0)?.miss_mm
  next_up = all.first_where(it => not it.fits and it.miss_mm > 0)?.miss_mm
  all.filter(it => it.fits or it.miss_mm == next_down or it.miss_mm == next_up)
}

fn compare(part: Part, reading: Reading) -> Comparison? {
  turn_mm = try part.turn_mm
  Comparison { part, miss_mm: reading.miss_mm(turn_mm), fits: reading.allows(turn_mm) }
}
