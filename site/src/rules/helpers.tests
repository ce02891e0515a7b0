import ./settings { Range, Settings, Spacing, Stretch }

// The standard sizes, with a sheet that stretches most from the wet end.
pub const stretching = Settings.of([
  :stretch(:forming, Stretch { least: 25, most: 35 }),
  :stretch(:pressing, Stretch { least: 10, most: 20 }),
  :stretch(:drying, Stretch { least: 0, most: 5 }),
])

pub fn exactly(mm: Spacing) -> Range { Range { low_mm: mm, high_mm: mm } }
