import test_tabs { css, open_tab }

with test_tabs

test "each part is drawn, and labeled with its size" {
  tab = open_tab("/")
  expect tab.count(css("svg .part")) == 20 and tab.count(css(".label")) == 20
  expect tab.texts(css("#label-dandy_roll > *")) == ["Dandy roll", "2,827 mm round"]
  expect tab.texts(css("#label-wire > *")) == ["Wire", "14,360 mm loop"]
  expect tab.texts(css("#label-headbox > *")) == ["Headbox", "Doesn’t turn"]
}

test "a part that's ruled out fades, and its label says why" {
  tab = open_tab("/?answers=repeats.2830-20-1.dent")
  expect tab.count(css("svg .part.out")) == 18
  expect tab.count(css("[data-part=dandy_roll]:not(.out), [data-part=grooved_roll]:not(.out)")) == 2
  expect tab.texts(css("#label-headbox span")) == ["Would be scattered or run unbroken"]
  expect tab.texts(css("#label-wire span")) == ["Too big: 14,360 mm loop"]
  expect tab.texts(css("#label-king_roll span")) == ["Too small: 2,419 mm round"]
  expect tab.texts(css("#label-smooth_roll span")) == ["Would leave a hole"]
  expect tab.texts(css(".tally")) == ["1 part left", "1 part left", "Ruled out", "Ruled out"]
}

test "each kind of answer has its reason" {
  (answers, reason) = each(
    ("streak", "Would leave a hole or a dent"),
    ("underside", "Would show on top or on both faces"),
    ("glazed", "Surface would be rough or unchanged"),
    ("even", "Backlit, would be paler or darker"),
    ("repeats.wanders", "Would hold one line"),
    ("scattered.2827-20-1", "Wouldn’t repeat"),
    ("5000-20-2", "Too big: 2,827 mm round"),
  )
  expect open_tab("/?answers={answers}").texts(css("#label-dandy_roll span")) == [reason]
}
