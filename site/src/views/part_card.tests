import test_tabs { css, open_tab }
import ./helpers { stretched }

with test_tabs

test "a part's card says which of its faults still fit, and what's against the others" {
  tab = open_tab("/?answers=repeats.dent.unsure-light")
  tab.click(css("#label-dandy_roll"))
  expect tab.texts(css("dialog h3"))
    == ["A plugged cover", "A dented cover", "Flung drops of water"]
  expect tab.texts(css(".standing")) == ["Ruled out", "Still fits", "Ruled out"]
  expect tab.texts(css(".clash")) == ["You said: a dent", "You said: evenly spaced"]
  expect tab.texts(css(".suspect dd"))
    == ["evenly spaced", "2,827 mm", "a dent", "the top", "unchanged", "darker", "holds one line"]
  tab.click("Close")
  expect tab.count(css("dialog")) == 0
}

test "looking at a part doesn't lose a half-typed measurement" {
  tab = open_tab("/?answers=repeats")
  tab.type("Distance, mm", "28")
  tab.click(css("[data-part=king_roll] .body"))
  expect tab.texts(css("dialog h2")) == ["King roll"]
  tab.press("escape")
  expect tab.value("Distance, mm") == "28"
}

test "a part's card shows its size and its range" {
  tab = open_tab("/?answers=repeats.2460-20-1&{stretched}")
  tab.click(css("#label-breast_roll"))
  expect tab.is_visible("Forming · 2,388 mm round")
  expect tab.is_visible("Marks come 2,447 to 2,472 mm apart, with 2.5% to 3.5% stretch.")
  expect tab.texts(css(".suspect dd"))[1] == "2,447 to 2,472 mm" and tab.count(css(".clash")) == 0
}

test "a card words a single stretch, and none" {
  (address, line) = each(
    ("/?settings=drying--10_-10", "Marks come 4,664 to 4,665 mm apart, with -1.0% stretch."),
    ("/", "Marks come 4,712 mm apart, with no stretch."),
  )
  tab = open_tab(address)
  tab.click(css("#label-top_dryers"))
  expect tab.is_visible(line)
}

test "on a phone, a long range leaves Close beside the heading" {
  tab = open_tab("/?{stretched}")
  tab.resize(390, 844)
  tab.click(css("#label-wire"))
  expect tab.bounding_box("Close").y < tab.bounding_box(css("dialog h2")).y
}
