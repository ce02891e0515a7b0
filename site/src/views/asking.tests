import test_tabs { css, open_tab }
import ./helpers { heading, save_entries, suspects_shown }

with test_tabs

test "each choice says how many parts it leaves, and leaves them" {
  tab = open_tab("/")
  expect heading(tab) == "Does the mark repeat?"
  expect tab.texts(css(".choice small")) == ["Leaves 19 parts", "Leaves 9 parts", "Leaves 11 parts"]

  // The faults split 22, 9 and 11, so the average is (22 × 20 + 9 × 33 + 11 × 31) / 42.
  expect tab.has_text(css(".why"), "rules out 25.7 of 42 possible faults")
  tab.click("Scattered")
  expect suspects_shown(tab).size == 9
  expect tab.is_visible("Question 2") and tab.is_focused(css("#stage"))
}

test "can't tell moves on through all seven questions, and fades nothing" {
  tab = open_tab("/")
  var asked = Set<Text>()
  for _ in 0..7 {
    asked.add(heading(tab))
    tab.click("Can’t tell")
    expect suspects_shown(tab).size == 20
  }

  expect asked.size == 7
}

test "a double click answers only one question" {
  tab = open_tab("/")
  tab.double_click("Scattered")
  expect tab.is_visible("Question 2")
}

test "a reload keeps the answers, and Back takes one back" {
  tab = open_tab("/")
  tab.click("Unbroken")
  tab.reload()
  expect suspects_shown(tab).size == 11
  tab.back()
  expect suspects_shown(tab).size == 20 and heading(tab) == "Does the mark repeat?"
}

test "the Rhythm advice gives the longest felt's size as set" {
  tab = open_tab("/")
  expect tab.has_text(css("#stage .advice"), "a felt may come round only every 21,440 mm.")
  save_entries(tab, [("Top felt size, mm", "30,000")])
  expect tab.has_text(css("#stage .advice"), "a felt may come round only every 30,000 mm.")
}

test "the longest felt can be any of the four, whatever the wire, the stretch or practice" {
  (settings, size) = each(
    ("top_dryer_felt-9000", "21,380"),
    ("bottom_felt-50000", "50,000"),
    ("wire-50000.king_roll-40000.drying-100_100", "21,440"),
    ("top_felt-30000&strip=1", "21,440"),
  )
  expect open_tab("/?settings={settings}").has_text(css("#stage .advice"), "every {size} mm.")
}
