import test_tabs { css, open_tab }

with test_tabs

test "a part's card says which of its faults still fit, and what's against the others" {
  tab = open_tab("/?answers=repeats.dent.unsure-light")
  tab.click(css("#label-dandy_roll"))
  expect tab.texts(css("dialog h3"))
    == ["A plugged cover", "A dented cover", "Flung drops of water"]
  expect tab.texts(css(".standing")) == ["Ruled out", "Still fits", "Ruled out"]
  expect tab.texts(css(".clash")) == ["You said: a dent", "You said: evenly spaced"]
  expect tab.texts(css(".suspect dd"))
    == ["evenly spaced", "2,827 mm", "a dent", "the top", "unchanged", "darker", "holds one line"]
  tab.click("Close")
  expect tab.count(css("dialog")) == 0
}

test "looking at a part doesn't lose a half-typed measurement" {
  tab = open_tab("/?answers=repeats")
  tab.type("Distance, mm", "28")
  tab.click(css("[data-part=king_roll] .body"))
  expect tab.texts(css("dialog h2")) == ["King roll"]
  tab.press("escape")
  expect tab.value("Distance, mm") == "28"
}
