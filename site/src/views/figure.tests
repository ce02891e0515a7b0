import test_tabs { css, open_tab }
import ../rules/example { example_link }

with test_tabs

test "each part is drawn, and labeled with its size" {
  tab = open_tab("/")
  expect tab.count(css("svg .part")) == 20 and tab.count(css(".label")) == 20
  expect tab.texts(css("#label-dandy_roll > *")) == ["Dandy roll", "2,827 mm round"]
  expect tab.texts(css("#label-wire > *")) == ["Wire", "14,360 mm loop"]
  expect tab.texts(css("#label-headbox > *")) == ["Headbox", "Doesn’t turn"]
}

test "a part that's ruled out fades, and its label says why" {
  tab = open_tab("/?answers=repeats.2830-20-1.dent")
  expect tab.count(css("svg .part.out")) == 18
  expect tab.count(css("[data-part=dandy_roll]:not(.out), [data-part=grooved_roll]:not(.out)")) == 2
  expect tab.texts(css("#label-headbox span")) == ["Would be scattered or run unbroken"]
  expect tab.texts(css("#label-wire span")) == ["Too big: 14,360 mm loop"]
  expect tab.texts(css("#label-king_roll span")) == ["Too small: 2,419 mm round"]
  expect tab.texts(css("#label-smooth_roll span")) == ["Would leave a hole"]
  expect tab.texts(css(".tally")) == ["1 part left", "1 part left", "Ruled out", "Ruled out"]
}

test "each kind of answer has its reason" {
  (answers, reason) = each(
    ("streak", "Would leave a hole or a dent"),
    ("underside", "Would show on top or on both faces"),
    ("glazed", "Surface would be rough or unchanged"),
    ("even", "Backlit, would be paler or darker"),
    ("repeats.wanders", "Would hold one line"),
    ("repeats.5000-20-2", "Too big: 2,827 mm round"),
  )
  expect open_tab("/?answers={answers}").texts(css("#label-dandy_roll span")) == [reason]
}

test "a measurement rules out an unbroken mark, and says why" {
  tab = open_tab("/?answers=streak.14360-20-1")
  expect tab.texts(css("#label-wire span")) == ["Wouldn’t repeat"]
}

test "the last suspect prints marks at its own spacing, from where it touches the sheet" {
  tab = open_tab("/?answers=repeats.1885-20-1")
  expect tab.texts(css("figcaption p"))
    == ["A flaw on the calender roll prints once a turn, so its marks are 1,885 mm apart."]

  // The drawing has 20 mm to a unit.
  expect (tab.attribute(css(".trail.repeats"), "style") else "").contains("94.25px")
  expect (tab.attribute(css(".trail path:not(.flaw)"), "d") else "").starts_with("M1238.00 150.00")
  expect (tab.attribute(css(".flaw"), "d") else "").starts_with("M1238.00 149.10 A15.00")
}

test "a suspect's trail has the rhythm that it's suspected of" {
  tab = open_tab("/?answers=unbroken.rough.top.clean-bottom_dryers")
  expect tab.count(css(".trail.unbroken")) == 1 and tab.count(css(".flaw")) == 0
}

test "no tied part is singled out until it's pointed at" {
  tab = open_tab("/?answers=repeats.4712-20-1")
  expect tab.count(css(".trail")) == 0
  tab.hover(css("#label-wire"))
  expect tab.has_text(css("figcaption"), "14,360 mm apart") and tab.count(css(".trail")) == 1
  tab.hover(css("h1"))
  expect tab.count(css(".trail")) == 0
}

test "the keyboard can see the wire mark the sheet" {
  tab = open_tab("/?answers=repeats")
  tab.focus(css("#label-breast_roll"))
  tab.press("tab")
  expect tab.has_text(css("figcaption"), "14,360 mm apart") and tab.count(css(".trail")) == 1
}

test "tabbing to any label picks out its part, until the focus moves on" {
  set_time_limit(120s)
  tab = open_tab("/?answers=repeats")
  tab.focus(css(".sections button:last-child"))
  for part in layout.labels_above + layout.labels_below {
    tab.press("tab")
    expect tab.attribute(css(".lit"), "data-part") == "{part.name}"
    expect tab.has_text(css("figcaption"), words.name(part)) and tab.count(css(".trail")) == 1
  }

  tab.press("tab")
  expect tab.count(css(".lit, .trail")) == 0
}

test "a part isn't left picked out after the mouse has closed its card" {
  tab = open_tab("/?answers=repeats.1885-20-1")
  tab.click(css("#label-wire"))
  tab.click("Close")
  tab.hover(css("h1"))
  expect tab.has_text(css("figcaption"), "calender roll") and tab.count(css(".lit")) == 0
}

test "the caption speaks of suspects only while there are some" {
  (answers, standing) = each(
    ("repeats.4712-20-1", "Parts in color are still suspects."),
    ("repeats.3770-20-1", "Every part is ruled out."),
  )
  expect open_tab("/?answers={answers}").texts(css("figcaption p"))
    == ["{standing} Press any part to see its faults."]
}

test "a label gives the size that's set, and the drawing keeps its shape" {
  (usual, tab) = (open_tab("/"), open_tab("/?settings=granite_roll-5000.pressing-10_20"))
  expect tab.texts(css("#label-granite_roll span")) == ["5,000 mm round"]
  expect tab.has_text(css("figcaption"), "its marks are 5,050 to 5,100 mm apart")
  body = css("[data-part=granite_roll] .body")
  expect tab.attribute(body, "r") == usual.attribute(body, "r")
  expect tab.is_visible("Not standard") and not usual.is_visible("Not standard")
}

test "a part that the spacing rules out gives its range" {
  tab = open_tab("/?answers=repeats.2426-20-1&settings={example_link}")
  expect tab.texts(css("#label-dandy_roll span")) == ["Too big: 2,897 to 2,926 mm"]

  // The roll itself is smaller than the reading.
  expect tab.texts(css("#label-breast_roll span")) == ["Too big: 2,447 to 2,472 mm"]
  expect tab.texts(css("#label-calender_roll span")) == ["Too small: 1,885 mm round"]
}

test "the caption says how a scattered or an unbroken mark is made" {
  (answers, caption) = each(
    (
      "scattered.streak.underside.rough",
      "Trouble that comes and goes at the top dryers leaves marks with no rhythm.",
    ),
    (
      "unbroken.streak.top.rough.even.steady.clean-bottom_dryers",
      "A fault at the granite roll that never lets up draws one line, all the way to the reel.",
    ),
  )
  expect open_tab("/?answers={answers}").texts(css("figcaption p")) == [caption]
}
