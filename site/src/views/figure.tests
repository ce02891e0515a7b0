import test_tabs { css, open_tab }

with test_tabs

test "each part is drawn, and labeled with its size" {
  tab = open_tab("/")
  expect tab.count(css("svg .part")) == 20 and tab.count(css(".label")) == 20
  expect tab.texts(css("#label-dandy_roll > *")) == ["Dandy roll", "2,827 mm round"]
  expect tab.texts(css("#label-wire > *")) == ["Wire", "14,360 mm loop"]
  expect tab.texts(css("#label-headbox > *")) == ["Headbox", "Doesn’t turn"]
}
