import test_tabs { css, open_tab }
import ../rules/example { example_link }
import ./helpers { heading, measure, open_spacing, suspects_shown }

with test_tabs

test "a doubled spacing fits nothing, and is mended by counting the missed mark" {
  tab = open_tab("/?answers=repeats")
  measure(tab, "3770")
  expect heading(tab) == "Nothing on this machine fits" and suspects_shown(tab).is_empty()
  expect tab.texts(css(".checks h3")) == ["Spacing: 3,770 ± 20 mm", "Rhythm: Evenly spaced"]
  expect tab.texts(css(".answers .to-recheck b")) == ["Evenly spaced", "3,770 ± 20 mm"]
  expect tab.texts(css(".miscount"))
    == ["Did you miss a faint mark? As 2 gaps, that distance fits the calender roll."]
  expect tab.texts(css(".gauge span")) == ["314 mm under", "942 mm over", "942 mm over"]

  tab.click("Recheck the spacing")
  tab.type("Gaps spanned", "2")
  tab.click("Use this measurement")
  expect heading(tab) == "It’s probably the calender roll"
  expect tab.count(css(".answers .to-recheck")) == 0
}

test "answers that disagree are all offered, with what each one shuts out" {
  tab = open_tab("/?answers=repeats.hole.unsure-face.2513-20-1")
  expect tab.texts(css(".checks h3"))
    == ["Shape: A hole", "Spacing: 2,513 ± 20 mm", "Rhythm: Evenly spaced"]
  expect tab.texts(css(".revived")) == [
    "Without this answer, the top size roll and the bottom size roll would fit.",
    "Without this answer, 8 parts would fit.",
    "Without this answer, 5 parts would fit.",
  ]
  tab.click("Recheck the shape")
  tab.click("Can’t tell")
  expect heading(tab) == "2 parts are tied"
}

test "when two answers are wrong, mending one leads on to the other" {
  tab = open_tab("/?answers=unbroken.hole.9000-20-1.steady")
  expect tab.texts(css(".checks > li:nth-child(2) h3"))
    == ["Rhythm: Unbroken", "Spacing: 9,000 ± 20 mm"]
  tab.click(css(".checks > li:nth-child(2) button", text: "Recheck the rhythm"))
  tab.click("Evenly spaced")
  expect tab.texts(css(".checks h3")) == ["Spacing: 9,000 ± 20 mm"]
}

test "counting the marks in place of the gaps is pointed out" {
  expect open_tab("/?answers=repeats.7540-20-5").texts(css(".miscount"))
    == ["Did you count marks, not gaps? As 4 gaps, that distance fits the calender roll."]
}

test "every recheck is shown and marked, and the gauge goes with the spacing alone" {
  // The bottom size roll is 2,513 mm round and marks the underside, but leaves it glazed.
  tab = open_tab("/?answers=repeats.2513-20-1.underside.rough")
  expect tab.texts(css(".checks h3"))
    == ["Surface: Rough", "Spacing: 2,513 ± 20 mm", "Rhythm: Evenly spaced"]
  expect tab.texts(css(".answers .to-recheck b")) == ["Evenly spaced", "2,513 ± 20 mm", "Rough"]
  expect tab.count(css(".gauge")) == 1 and tab.count(css(".checks > li:nth-child(2) .gauge")) == 1
}

test "three answers are all offered when any two of them agree" {
  tab = open_tab("/?answers=unbroken.glazed.wanders")
  expect tab.texts(css(".checks h3")).sorted()
    == ["Position: Wanders", "Rhythm: Unbroken", "Surface: Glazed"]
}

test "a recheck of two answers says what would fit without both" {
  // These are the steady unbroken marks, the steady repeating holes, the scattered holes and the
  // steady scattered marks.
  expect open_tab("/?answers=unbroken.hole.9000-20-1.steady").texts(css(".revived")) == [
    "Without these answers, 7 parts would fit.",
    "Without these answers, 6 parts would fit.",
    "Without these answers, 5 parts would fit.",
    "Without these answers, the top dryer felt would fit.",
  ]
}

test "a miscount isn't suggested for a part that the other answers rule out" {
  // As two gaps this would be the calender roll, which doesn't leave a rough mark.
  tab = open_tab("/?answers=repeats.rough.3770-20-1")
  expect tab.texts(css(".checks h3")) == ["Spacing: 3,770 ± 20 mm", "Rhythm: Evenly spaced"]
  expect tab.count(css(".miscount")) == 0
}

test "rechecks and miscounts follow the ranges" {
  tab = open_tab("/?answers=repeats.4920-20-1&settings={example_link}")
  expect heading(tab) == "Nothing on this machine fits"
  expect tab.texts(css(".miscount"))
    == ["Did you miss a faint mark? As 2 gaps, that distance fits the breast roll."]

  tab.visit("/?answers=repeats.2460-20-1.hole&settings={example_link}")
  expect tab.texts(css(".checks h3"))[0] == "Shape: A hole"
  expect tab.texts(css(".revived"))[0] == "Without this answer, the breast roll would fit."
}

test "a crossing-off that leaves nothing is offered for a recheck" {
  tab = open_tab("/?answers=repeats.4712-20-1.underside.clean-top_dryers")
  expect tab.texts(css(".checks h3")) == [
    "Top dryers: Looked clean",
    "Face: The underside",
    "Spacing: 4,712 ± 20 mm",
    "Rhythm: Evenly spaced",
  ]

  // Eleven parts repeat underneath and three scatter there, and the top dryers are among both.
  expect tab.texts(css(".revived")) == [
    "Without this answer, the top dryers would fit.",
    "Without this answer, the bottom dryers would fit.",
    "Without this answer, 10 parts would fit.",
    "Without this answer, the bottom felt and the smooth roll would fit.",
  ]
  expect tab.count(css(".gauge")) == 1 and tab.count(css(".gauge .fits")) == 0
  tab.click("Suspect the top dryers again")
  expect heading(tab) == "It’s probably the top dryers"
}

test "a miscount isn't suggested for a part that's crossed off" {
  tab = open_tab("/?answers=repeats.3770-20-1.clean-calender_roll")
  expect tab.texts(css(".checks h3")) == ["Spacing: 3,770 ± 20 mm", "Rhythm: Evenly spaced"]
  expect tab.count(css(".miscount")) == 0
}

test "a mark isn't called unknown when its fault has only been crossed off" {
  (distance_mm, opening) = each(
    (1_885, "You’ve crossed off every part that fits"),
    (3_770, "No known fault leaves all of that"),
  )
  tab = open_tab("/?answers=repeats.{distance_mm}-20-1.clean-calender_roll")
  expect tab.texts(css("#stage .advice"))[0].starts_with(opening)
}

test "a part that was crossed off for another fault is offered among the rechecks" {
  tab = open_tab("/?answers=unbroken.top.rough.clean-bottom_dryers")
  tab.click("Rhythm: Unbroken")
  tab.click("Evenly spaced")
  open_spacing(tab)
  measure(tab, "4,712")
  expect heading(tab) == "Nothing on this machine fits"
  expect tab.texts(css(".checks button")) == [
    "Recheck the face",
    "Suspect the bottom dryers again",
    "Recheck the spacing",
    "Recheck the rhythm",
  ]
  expect tab.texts(css(".checks .primary")) == ["Recheck the face"]
  tab.click("Suspect the bottom dryers again")
  expect heading(tab) == "It’s probably the bottom dryers"
  expect tab.texts(css(".checks h3")) == ["A baked-on deposit"]
}
