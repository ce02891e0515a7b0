fn by_size(typed: Str) -> SizeEntry { SizeEntry { part: :smooth_roll, typed } }

fn by_diameter(typed: Str) -> SizeEntry { SizeEntry { ..by_size(typed), is_diameter: true } }

fn stretch_from(least: Str, most: Str) -> Stretch? {
  StretchEntry { section: :drying, least, most }.stretch()
}

test "a size is whole millimeters from 300 to 50,000" {
  expect by_size("300").size_mm() == 300 and by_size(" 50,000 ").size_mm() == 50_000
  for typed in ["299", "50,001", "2,800.5", "28,43", "-2843", "", "big", "99999999999999999999"] {
    expect by_size(typed).size_mm() is none
  }
}

test "a diameter is given to a tenth, and has to make a size" {
  expect by_diameter("890.0").size_mm() == 2_796 and by_diameter("890").size_mm() == 2_796
  expect by_diameter("95.4").size_mm() == 300 and by_diameter("15,915.6").size_mm() == 50_000
  for typed in ["95.0", "95.3", "15915.7", "890.05", "-890", "", "900000000000000000"] {
    expect by_diameter(typed).size_mm() is none
  }
}

test "every diameter makes the nearest millimeter, by π to 13 places" {
  scale = 100_000_000_000_000
  for tenths in 954..=159_156 {
    nearest_mm = (tenths * 31_415_926_535_898 + scale / 2) / scale
    expect by_diameter("{tenths / 10}.{tenths % 10}").size_mm() == nearest_mm
  }
}

test "the diameter that's shown for a size makes that size" (size_mm: Turn) {
  expect by_diameter(by_size("{size_mm}").diameter_text()).size_text() == "{size_mm}"
}

test "a stretch is tenths of a percent from -5.0 to 10.0, with the least first" {
  expect stretch_from("-5.0", "10") == Stretch { least: -50, most: 100 }
  expect stretch_from("-1.0", "-1.0") == Stretch { least: -10, most: -10 }
  expect stretch_from("-0,5", "0,5") == Stretch { least: -5, most: 5 }
  (least, most) = each(("0", "10.1"), ("-5.1", "0"), ("0", "1.25"), ("2.0", "1.0"), ("", "1"))
  expect stretch_from(least, most) is none
}

test "a bad figure's message gives its limits" {
  expect by_size("").problem() == "Enter whole millimeters, from 300 to 50,000."
  expect by_diameter("").problem()
    == "Enter from 95.4 to 15,915.6, to a tenth. That makes 300 to 50,000 mm round."
  expect tenths_problem == "Enter from -5.0 to 10.0, in tenths."
}

type ThreeDigits = Int where 0 <= it <= 999

test "a comma before three digits parts the thousands just when no 0 leads the figure" (
  before: ThreeDigits,
  after: ThreeDigits,
) {
  (sign, factor) = each(("", 1), ("+", 1), ("-", -1))
  zeros = each("", "0", "00")
  typed = " {sign}{zeros}{before},{after.zero_pad(3)}"
  tenths: Int? = if before > 0 and zeros.is_empty() {
    10 * (1_000 * before + after)
  } else if after % 100 == 0 {
    10 * before + after / 100
  } else {
    none
  }

  expect read_figure(typed)?.units == tenths.map(it => factor * it)
}

test "a form that's left alone saves the settings that it opened with" (chosen: [Setting]) {
  opened = Settings.of(chosen)
  expect Draft.of(opened).settings()?.changes() == opened.changes()
}
