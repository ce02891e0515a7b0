import test_tabs { css, open_tab }
import ../rules/example { example_link }
import ./helpers { cross_off, heading, suspects_shown }

with test_tabs

test "a part's card says which of its faults still fit, and what's against the others" {
  tab = open_tab("/?answers=repeats.dent.unsure-light")
  tab.click(css("#label-dandy_roll"))
  expect tab.texts(css("dialog h3"))
    == ["A plugged cover", "A dented cover", "Flung drops of water"]
  expect tab.texts(css(".standing")) == ["Ruled out", "Still fits", "Ruled out"]
  expect tab.texts(css(".clash")) == ["You said: a dent", "You said: evenly spaced"]
  expect tab.texts(css(".suspect dd"))
    == ["evenly spaced", "2,827 mm", "a dent", "the top", "unchanged", "darker", "holds one line"]
  tab.click("Close")
  expect tab.count(css("dialog")) == 0
}

test "a row of dryers' card says which face it touches" {
  (part, touched, face) = each(
    ("top_dryers", "they touch its underside", "the underside"),
    ("bottom_dryers", "they touch its top face", "the top"),
  )
  tab = open_tab("/")
  tab.click(css("#label-{part}"))
  expect tab.has_text(css("dialog .advice"), touched)
  expect tab.texts(css("dialog dl > :nth-child(4) dd")) == [face, face]
}

test "looking at a part doesn't lose a half-typed measurement" {
  tab = open_tab("/?answers=repeats")
  tab.type("Distance, mm", "28")
  tab.click(css("[data-part=king_roll] .body"))
  expect tab.texts(css("dialog h2")) == ["King roll"]
  tab.press("escape")
  expect tab.value("Distance, mm") == "28"
}

test "a part's card shows its size and its range" {
  tab = open_tab("/?answers=repeats.2460-20-1&settings={example_link}")
  tab.click(css("#label-breast_roll"))
  expect tab.is_visible("Forming · 2,388 mm round")
  expect tab.is_visible("Marks come 2,447 to 2,472 mm apart, with 2.5% to 3.5% stretch.")
  expect tab.texts(css(".suspect dd"))[1] == "2,447 to 2,472 mm" and tab.count(css(".clash")) == 0
}

test "a card words a single stretch, and none" {
  (address, line) = each(
    ("/?settings=drying--10_-10", "Marks come 4,664 to 4,665 mm apart, with -1.0% stretch."),
    ("/", "Marks come 4,712 mm apart, with no stretch."),
  )
  tab = open_tab(address)
  tab.click(css("#label-top_dryers"))
  expect tab.is_visible(line)
}

test "on a phone, a long range leaves Close beside the heading" {
  tab = open_tab("/?settings={example_link}")
  tab.resize(390, 844)
  tab.click(css("#label-wire"))
  expect tab.bounding_box("Close").y < tab.bounding_box(css("dialog h2")).y
}

test "the key goes on with the parts that aren't crossed off" {
  tab = open_tab("/?answers=repeats.3300-200-1")
  expect suspects_shown(tab) == ["Couch roll", "Granite roll", "Reel drum", "Suction roll"]
  expect tab.is_visible("Question 3") and heading(tab) == "Is it a hole, a dent or a streak?"

  cross_off(tab, :couch_roll)
  expect tab.count(css("dialog")) == 0 and tab.is_focused(css("#stage"))
  expect tab.texts(css("#tally")) == ["3 parts left"]
  expect tab.texts(css(".tally")) == ["Ruled out", "2 parts left", "Ruled out", "1 part left"]
  expect tab.is_visible("Question 3") and heading(tab) == "How does it look against the light?"

  cross_off(tab, :granite_roll)
  cross_off(tab, :reel_drum)
  expect heading(tab) == "It’s probably the suction roll"
  tab.click("Take one back")
  expect suspects_shown(tab) == ["Reel drum", "Suction roll"]
}

test "a part that's crossed off before any answer stays out until Start over" {
  tab = open_tab("/")
  cross_off(tab, :wire)
  expect suspects_shown(tab).size == 19 and tab.texts(css(".choice small"))[0] == "Leaves 18 parts"
  tab.click("Evenly spaced")
  expect suspects_shown(tab).size == 18

  tab.click(css("#label-headbox"))
  expect tab.texts(css("dialog h2")) == ["Headbox"] and not tab.is_visible("Looked, it’s clean")
  tab.click("Close")

  expect heading(tab) == "How far apart are the marks?"
  tab.click("Can’t tell")
  expect suspects_shown(tab).size == 18
  tab.click("Start over")
  expect suspects_shown(tab).size == 20 and tab.address() == "/"
}

test "a crossed-off part's card says why all of its faults are out, and has no button" {
  tab = open_tab("/?answers=clean-wire")
  tab.click(css("#label-wire"))
  expect tab.texts(css(".standing")) == ["Ruled out", "Ruled out", "Ruled out"]
  expect tab.texts(css(".clash")) == ["You said: looked clean"]
  expect not tab.is_visible("Looked, it’s clean")
}

test "a new measurement doesn't fit a part that's crossed off" {
  tab = open_tab("/?answers=repeats.2830-20-1")
  expect suspects_shown(tab) == ["Dandy roll", "Grooved roll", "Smooth roll"]
  cross_off(tab, :dandy_roll)
  tab.click("Spacing: 2,830 ± 20 mm")
  tab.type("Distance, mm", "2,828")
  expect tab.texts(css(".gauge .fits b")) == ["Grooved roll", "Smooth roll"]
  tab.click("Use this measurement")
  expect suspects_shown(tab) == ["Grooved roll", "Smooth roll"]
}

test "a measurement that's being typed stays open, and its gauge follows a crossing-off" {
  tab = open_tab("/?answers=repeats.2830-20-1&ask=spacing")
  tab.type("Distance, mm", "2828")
  cross_off(tab, :dandy_roll)
  expect tab.texts(css(".gauge .fits b")) == ["Grooved roll", "Smooth roll"]
  tab.click("Withdraw Dandy roll")
  tab.reload()
  expect tab.value("Distance, mm") == "2828" and tab.count(css(".gauge .fits")) == 3
}
