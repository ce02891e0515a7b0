import ./questions { Answer, Distance, Reading, Tolerance }
import ./settings { Range, Spacing }

pub fn exactly(mm: Spacing) -> Range { Range { low_mm: mm, high_mm: mm } }

pub fn measured(distance_mm: Distance, tolerance_mm: Tolerance = 20) -> Answer {
  :measured(Reading { distance_mm, tolerance_mm })
}
