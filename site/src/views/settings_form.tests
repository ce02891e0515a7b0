import test_tabs { BrowserTab, css, open_tab }
import ../rules/example { example_link }
import ./helpers {
  heading, measure, open_spacing, save_entries, save_example_settings, suspects_shown,
}

with test_tabs

test "saving keeps the answers and judges them afresh, and Back undoes it" {
  tab = open_tab("/?answers=repeats.2460-20-1")
  expect heading(tab) == "Nothing on this machine fits"
  save_example_settings(tab)
  expect heading(tab) == "It’s probably the breast roll" and tab.count(css("dialog")) == 0
  expect tab.address() == "/?answers=repeats.2460-20-1&settings={example_link}"
  expect tab.is_focused(css("#stage"))
  tab.back()
  expect heading(tab) == "Nothing on this machine fits"
}

test "a reground roll is found by its new size, until that's put back" {
  tab = open_tab("/?answers=repeats")
  save_entries(tab, [("Smooth roll diameter, mm", "890.0")])
  expect tab.texts(css("#label-smooth_roll span")) == ["2,796 mm round"]
  open_spacing(tab)
  measure(tab, "2796", tolerance: "5")
  expect heading(tab) == "It’s probably the smooth roll"
  expect tab.texts(css(".checks .aside")) == ["Smooth roll · 2,796 mm round"]
  open_spacing(tab)
  measure(tab, "2800", tolerance: "20")
  expect suspects_shown(tab) == ["Grooved roll", "Smooth roll"]
  open_spacing(tab)
  measure(tab, "2843", tolerance: "5")
  expect heading(tab) == "Nothing on this machine fits"

  tab.click("Machine settings")
  tab.click("Smooth roll back to standard")
  tab.click("Save")
  expect heading(tab) == "It’s probably the smooth roll"
}

test "a size and a diameter follow each other, and only a roll has both" {
  tab = open_tab("/")
  tab.click("Machine settings")
  tab.type("Smooth roll diameter, mm", "890")
  expect tab.value("Smooth roll size, mm") == "2796"
  tab.type("Smooth roll size, mm", "3,142")
  expect tab.value("Smooth roll diameter, mm") == "1000.1"
  expect tab.count(css("[id^=size-]")) == 19 and tab.count(css("[id^=diameter-]")) == 14
}

test "a bad figure is refused at its field, and nothing is saved" {
  (field, entry, problem) = each(
    ("Wire size, mm", "299", "from 300 to 50,000"),
    ("Wire size, mm", "50,001", "from 300 to 50,000"),
    ("Smooth roll size, mm", "2,800.5", "whole millimeters"),
    ("Smooth roll diameter, mm", "95.0", "from 95.4"),
    ("Forming most stretch, %", "10.1", "from -5.0 to 10.0"),
    ("Forming least stretch, %", "-5.1", "from -5.0 to 10.0"),
    ("Forming most stretch, %", "1.25", "in tenths"),
    ("Drying most stretch, %", "0,005", "in tenths"),
    ("Drying most stretch, %", "0,010", "in tenths"),
    ("Drying least stretch, %", "-0,005", "in tenths"),
    ("Smooth roll diameter, mm", "0,890", "from 95.4"),
    ("Drying least stretch, %", "2.0", "The least can’t exceed the most."),
  )
  tab = open_tab("/?answers=repeats")
  save_entries(tab, [("Drying most stretch, %", "1.0"), (field, entry)])
  expect tab.address() == "/?answers=repeats" and tab.is_focused(field)
  expect tab.attribute(field, "aria-invalid") == "true"
    and tab.count(css("[aria-invalid=true]")) == 1
  message = css("#{tab.attribute(field, "aria-describedby") else ""}")
  expect tab.is_visible(message) and tab.has_text(message, problem)
}

test "a comma after a leading 0 is a decimal mark, and after a 2 it may part the thousands" {
  (field, entry, saved) = each(
    ("Drying most stretch, %", "0,5", "drying-0_5"),
    ("Drying most stretch, %", "0,500", "drying-0_5"),
    ("Smooth roll size, mm", "2,796", "smooth_roll-2796"),
  )
  tab = open_tab("/")
  save_entries(tab, [(field, entry)])
  expect tab.address() == "/?settings={saved}"
}

test "a refused figure can be mended and saved" {
  tab = open_tab("/")
  save_entries(tab, [("Drying most stretch, %", "-1.0")])
  tab.type("Drying least stretch, %", "-1.0")
  expect not tab.is_visible(css("#problem-drying"))
  tab.press_in("Drying least stretch, %", "enter")
  expect tab.address() == "/?settings=drying--10_-10"
}

test "one setting or all can be put back, and Cancel saves neither" {
  (button, kept) = each(
    ("Wire back to standard", "&settings=forming-25_35"),
    ("Forming back to standard", "&settings=wire-14000"),
    ("All to standard", ""),
  )
  address = "/?answers=repeats&settings=wire-14000.forming-25_35"
  tab = open_tab(address)
  for closing in ["Cancel", "Save"] {
    expect tab.address() == address
    tab.click("Machine settings")
    expect tab.value("Wire size, mm") == "14000" and tab.value("Forming most stretch, %") == "3.5"
    tab.click(button)
    tab.click(closing)
  }

  expect tab.address() == "/?answers=repeats{kept}"
}

test "saving keeps a picked question and a typed measurement" {
  tab = open_tab("/?answers=repeats.2830-20-1&ask=spacing")
  tab.type("Distance, mm", "2460")
  save_example_settings(tab)
  if each(false, true) { tab.reload() }
  expect tab.value("Distance, mm") == "2460" and tab.texts(css(".gauge .fits b")) == ["Breast roll"]
}

test "settings that are saved during practice wait for the real strip" {
  tab = open_tab("/?answers=repeats.2460-20-1&settings=wire-14000")
  tab.click("Try a practice strip")
  save_example_settings(tab)
  expect tab.is_visible("Practice strip 1 of 6") and not tab.is_visible("Not standard")
  tab.click("Stop practicing")
  expect heading(tab) == "It’s probably the breast roll" and tab.address().contains("wire-14000")
}
