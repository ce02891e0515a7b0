import ./example { example_settings }

test "a range takes its own section's stretch, and is rounded outward" {
  expect example_settings.range(:breast_roll) == Range { low_mm: 2_447, high_mm: 2_472 }
  expect example_settings.range(:bottom_felt) == Range { low_mm: 9_595, high_mm: 9_690 }
  expect example_settings.range(:top_dryer_felt) == Range { low_mm: 21_440, high_mm: 21_548 }
  expect example_settings.range(:bottom_dryer_felt) == Range { low_mm: 21_380, high_mm: 21_487 }
  expect example_settings.range(:king_roll) == Range { low_mm: 2_419, high_mm: 2_419 }
  expect example_settings.range(:headbox) is none
}

test "a sheet may shrink" {
  shrinking = Settings.of([:stretch(:drying, Stretch { least: -10, most: -10 })])
  expect shrinking.range(:top_dryers) == Range { low_mm: 4_664, high_mm: 4_665 }
}

test "the smallest and largest sizes take the widest stretch" {
  widest = Stretch { least: -50, most: 100 }
  expect stretched(300, widest) == Range { low_mm: 285, high_mm: 330 }
  expect stretched(50_000, widest) == Range { low_mm: 47_500, high_mm: 55_000 }
}

test "a setting that's put back is no longer a change" {
  reground = Setting.size(:smooth_roll, 2_796)
  expect Settings.of([reground, :stretch(:drying, Stretch {})]).changes() == [reground]
  expect Settings.of([reground, :size(:smooth_roll, 2_843)]).is_standard()
}
