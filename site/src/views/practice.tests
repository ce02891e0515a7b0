import test_tabs { css, open_tab }
import ../rules/example { example_link }
import ./helpers { cross_off, heading, measure }

with test_tabs

test "the first strip can be solved from what it shows" {
  tab = open_tab("/")
  tab.click("Try a practice strip")
  expect tab.texts(css(".strip text")) == ["2,830 ± 20 mm"] and tab.count(css(".strip .hole")) == 3
  tab.click("Evenly spaced")
  measure(tab, "2,830")

  tab.click("Backlit")
  expect tab.texts(css(".close-up p")) == ["More light comes through."]
  expect tab.count(css(".loupe .halo.pale")) == 1
  tab.click("Paler")

  tab.click("Top")
  expect tab.texts(css(".close-up p")) == ["It’s harder to make out from this face."]
  expect tab.count(css(".loupe .faint .hole")) == 1
  tab.click("Underside")
  expect tab.has_text(css(".close-up p"), "It’s clear on this face. It goes right through.")
  tab.click("The underside")
  expect tab.is_visible("Solved. It was the smooth roll.")
}

test "a misread strip says where to look again, and a tie isn't called solved" {
  tab = open_tab("/?answers=repeats.2830-20-1.pale.top&strip=1")
  expect tab.is_visible("Not quite. Look again at the face.")
  tab.click("Face: The top")
  tab.click("Can’t tell")
  expect tab.is_visible("Right so far, but the strip has more to tell.")
}

test "the hurried measurement skips a faint mark" {
  tab = open_tab("/?strip=3")
  expect tab.count(css(".strip .dent")) == 5 and tab.count(css(".strip .faint")) == 2
}

test "each strip starts with no answers, and the last leads back to the first" {
  tab = open_tab("/?answers=repeats&strip=6")
  tab.click("Next strip")
  expect tab.is_visible("Practice strip 1 of 6") and heading(tab) == "Does the mark repeat?"
  tab.click("Scattered")
  tab.click("Start over")
  expect tab.address() == "/?strip=1"
  tab.click("Unbroken")
  tab.click("Stop practicing")
  expect tab.address() == "/" and tab.count(css(".practice")) == 0
}

test "a link to a strip that doesn't exist opens the plain key" {
  tab = open_tab("/?strip={each("0", "7", "x")}&ask=smell")
  expect tab.count(css(".practice")) == 0 and heading(tab) == "Does the mark repeat?"
}

test "a real strip's answers are still there after practicing" {
  tab = open_tab("/?answers=repeats.11310-5-4")
  tab.click("Try a practice strip")
  expect heading(tab) == "Does the mark repeat?"
  tab.click("Scattered")
  tab.click("Stop practicing")
  expect tab.address() == "/?answers=repeats.11310-5-4"
}

type Move = answer | pick | take_back | start_over | next_strip | reload

test "nothing that's done in practice changes the real strip's answers" {
  tab = open_tab("/?answers=unsure-face.repeats.11310-5-4")
  tab.click("Try a practice strip")
  move = each(Move.all)
  for _ in 0..2 {
    tab.click("Can’t tell")
    match move {
      :answer => tab.click("Can’t tell")
      :pick => tab.click(css(".answers li:last-child .entry"))
      :take_back => tab.click("Take one back")
      :start_over => tab.click("Start over")
      :next_strip => tab.click("Next strip")
      :reload => tab.reload()
    }
  }

  tab.click("Stop practicing")
  expect tab.address() == "/?answers=unsure-face.repeats.11310-5-4"
}

test "what's printed on a strip, and what's read out, is true of its culprit" {
  at = each(0..samples.all.size)
  sample = samples.all[at]
  tab = open_tab("/?strip={at + 1}")
  if sample.tape is some(tape) and sample.culprit.turn_mm is some(turn_mm) {
    printed = tab.texts(css(".strip text"))[0]
    figures = printed.replace(",", "").split(' ').list().filter_map(word => word.to_int())
    expect (figures[0] - Int(turn_mm) * tape.gaps).abs() <= (figures.get(1) else 0)
    expect (tab.attribute(css(".strip"), "aria-label") else "").contains(printed)
  }
}

test "a practice strip uses the standard machine, and the settings come back afterwards" {
  tab = open_tab("/?answers=repeats.2460-20-1&settings={example_link}")
  tab.click("Try a practice strip")
  expect not tab.is_visible("Not standard")
  tab.click("Evenly spaced")
  measure(tab, "2,830")
  tab.click("Paler")
  tab.click("The underside")
  expect tab.is_visible("Solved. It was the smooth roll.")

  tab.reload()
  tab.click("Stop practicing")
  expect heading(tab) == "It’s probably the breast roll" and tab.is_visible("Not standard")
  tab.click("Start over")
  expect tab.address() == "/?settings={example_link}"
}

test "a strip isn't solved while its culprit is crossed off" {
  (part, outcome) = each(
    ("smooth_roll", "Not quite. Look again at the smooth roll."),
    ("dandy_roll", "Solved. It was the smooth roll."),
  )
  tab = open_tab("/?answers=repeats.2830-20-1.pale.clean-{part}&strip=1")
  expect tab.texts(css(".outcome")) == [outcome]
}

test "crossed-off parts are set aside during practice, which has its own" {
  tab = open_tab("/?answers=repeats.4712-20-1.unsure-face")
  cross_off(tab, :top_dryers)
  tab.click("Try a practice strip")
  expect tab.texts(css("#tally")) == ["20 parts left"]
  cross_off(tab, :bottom_dryers)
  expect tab.texts(css(".crossed-off span")) == ["Bottom dryers"]
  tab.click("Stop practicing")
  expect tab.texts(css(".crossed-off span")) == ["Top dryers"]
  expect heading(tab) == "It’s probably the bottom dryers"
}

test "the address holds the practice strip, and all of the real one that's waiting" {
  tab = open_tab("/?answers=repeats.clean-wire&settings=wire-14000")
  tab.type("Distance, mm", "2830")
  tab.click("Try a practice strip")
  tab.click("Evenly spaced")
  tab.click("Face: Not asked")
  expect tab.address()
    == "/?answers=repeats&typed=2830-20-1&ask=face&strip=1&aside=repeats.clean-wire&settings=wire-14000"

  tab.reload()
  tab.click("Stop practicing")
  expect tab.address() == "/?answers=repeats.clean-wire&typed=2830-20-1&settings=wire-14000"
  expect tab.value("Distance, mm") == "2830"
}

test "typing for a practice strip leaves the address just as it was" {
  address = "/?strip=1&answers=repeats&typed=9500-20-1&settings=wire-29"
  tab = open_tab(address)
  tab.type("Distance, mm", "2830")
  expect tab.address() == address
}
