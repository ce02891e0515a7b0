import test_tabs { css, open_tab }
import ./helpers { heading, suspects_shown }

with test_tabs

test "each answer is listed beside its question" {
  tab = open_tab("/?answers=unsure-face.repeats.5660-40-2")
  expect tab.texts(css(".answers b")) == [
    "Evenly spaced", "5,660 ± 40 mm over 2 gaps", "Not asked", "Can’t tell",
    "Not asked", "Not asked", "Not asked",
  ]
  expect tab.texts(css("#tally")) == ["3 parts left"]
}

test "changing an answer brings back the parts that it had ruled out" {
  tab = open_tab("/?answers=repeats.top.2513-20-1")
  expect suspects_shown(tab) == ["Top size roll"]
  tab.click("Face: The top")
  expect tab.texts(css(".choice small")) == ["Leaves 1 part", "Leaves 1 part", "Nothing would fit"]
  expect tab.texts(css(".choice[aria-current] b")) == ["The top"] and tab.count(css(".why")) == 0
  tab.click("The underside")
  expect suspects_shown(tab) == ["Bottom size roll"]
  tab.click("Face: The underside")
  tab.click("Can’t tell")
  expect suspects_shown(tab) == ["Bottom size roll", "Top size roll"]
}

test "a measurement opens as it was given, and a change that's abandoned leaves it alone" {
  tab = open_tab("/?answers=5660-40-2")
  for _ in 0..2 {
    tab.click("Spacing: 5,660 ± 40 mm over 2 gaps")
    expect tab.value("Distance, mm") == "5660" and tab.value("Give or take, mm") == "40"
    expect tab.value("Gaps spanned") == "2"
    tab.type("Distance, mm", "3770")
    expect tab.texts(css(".gauge .fits b")) == ["Calender roll"]
    tab.click("Leave it as it is")
    expect tab.address() == "/?answers=5660-40-2"
  }
}

test "a question whose answer is withdrawn is asked afresh" {
  tab = open_tab("/?answers=repeats.2830-20-1&ask=spacing")
  tab.click("Withdraw Spacing")
  expect heading(tab) == "How far apart are the marks?" and suspects_shown(tab).size == 19
  expect tab.value("Distance, mm") == ""
}

test "starting over clears everything, and Back restores it" {
  tab = open_tab("/?answers=repeats.2830-20-1&ask=face")
  tab.click("Start over")
  expect heading(tab) == "Does the mark repeat?" and suspects_shown(tab).size == 20
  expect tab.is_disabled("Start over")
  tab.back()
  expect suspects_shown(tab).size == 3
}

test "answers are taken back from the latest, and not from the bottom of the list" {
  tab = open_tab("/?answers=top.repeats")
  tab.click("Take one back")
  expect tab.address() == "/?answers=top"
  tab.click("Take one back")
  expect tab.address() == "/" and tab.is_disabled("Take one back")
}

test "crossed-off parts are listed in order, and any of them can be withdrawn" {
  tab = open_tab("/?answers=clean-reel_drum.repeats.clean-wire.clean-king_roll")
  expect tab.texts(css(".crossed-off span")) == ["Reel drum", "Wire", "King roll"]
  expect tab.texts(css("#tally")) == ["16 parts left"]
  tab.click("Withdraw Wire")
  expect tab.texts(css(".crossed-off span")) == ["Reel drum", "King roll"]
  expect tab.texts(css("#tally")) == ["17 parts left"] and suspects_shown(tab).has("Wire")
}

test "answers and crossings-off are taken back in one order" {
  tab = open_tab("/?answers=clean-wire.repeats.clean-king_roll")
  for address in ["/?answers=clean-wire.repeats", "/?answers=clean-wire", "/"] {
    tab.click("Take one back")
    expect tab.address() == address
  }
}

test "a part stays crossed off when an answer changes" {
  tab = open_tab("/?answers=repeats.clean-wire")
  tab.click("Rhythm: Evenly spaced")
  tab.click("Unbroken")
  expect suspects_shown(tab).size == 10
  expect tab.texts(css("#label-wire span")) == ["Looked at: clean"]
}

test "withdrawing a crossing-off doesn't bring back a part that an answer rules out" {
  tab = open_tab("/?answers=clean-headbox.repeats")
  tab.click("Withdraw Headbox")
  expect tab.texts(css("#label-headbox span")) == ["Would be scattered or run unbroken"]
}

test "a crossing-off is marked when it's one to recheck" {
  tab = open_tab("/?answers=clean-wire.repeats.1885-20-1.clean-calender_roll")
  expect tab.texts(css(".crossed-off.to-recheck span")) == ["Calender roll"]
}

test "taking back a changed answer withdraws it, and Back undoes that" {
  tab = open_tab("/?answers=repeats.2513-20-1.top")
  tab.click("Face: The top")
  tab.click("The underside")
  expect heading(tab) == "It’s probably the bottom size roll"
  tab.click("Take one back")
  expect tab.address() == "/?answers=repeats.2513-20-1" and heading(tab) == "Which face shows it?"
  tab.back()
  expect heading(tab) == "It’s probably the bottom size roll"
}
