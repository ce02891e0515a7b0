// link.stet proves that its text reads back. These tests cover the rest of an answer's way, from
// the control that's pressed, through the address, to the list of answers.
import test_tabs { css, open_tab }
import ./rules/machine { Part }
import ./rules/questions { Sign }
import ./views/helpers { heading, measure, suspects_shown }
import ./words

with test_tabs

test "every sign comes back from the address" {
  sign = each(Sign.all)
  tab = open_tab("/?ask={sign.question.name}")
  tab.click(words.choice(sign))
  tab.reload()
  expect tab.texts(css(".answers li:not(.blank) b")) == [words.choice(sign)]
}

test "every can't tell comes back from the address, beside its own question" {
  question = each(Question.all)
  tab = open_tab("/?ask={question.name}")
  tab.click("Can’t tell")
  tab.reload()
  expect tab.texts(css(".answers li:not(.blank) .entry > *"))
    == [words.topic(question), "Can’t tell"]
}

test "the smallest and largest readings come back from the address" {
  (distance, tolerance, gaps, listed) =
    each(("1", "0", "1", "1 ± 0 mm"), ("999,999", "9,999", "20", "999,999 ± 9,999 mm over 20 gaps"))
  tab = open_tab("/?ask=spacing")
  measure(tab, distance, tolerance: tolerance, gaps: gaps)
  tab.reload()
  expect tab.texts(css(".answers li:not(.blank) b")) == [listed]
}

test "any part that's crossed off in a link fades with its reason, and isn't a question answered" {
  part = each(Part.all)
  tab = open_tab("/?answers=clean-{part.name}")
  expect tab.texts(css(".label.out b")) == [part.label]
  expect tab.texts(css(".label.out span")) == ["Looked at: clean"]
  expect tab.count(css(".part.out")) == 1 and tab.count(css(".out[data-part={part.name}]")) == 1
  expect tab.texts(css("#tally")) == ["19 parts left"] and tab.is_visible("Question 1")
}

test "a link hands on all seven answers in order, with the picked question and the strip" {
  answers = "steady.5660-40-2.unsure-face.repeats.pale.hole.rough"
  tab = open_tab("/?strip=2&answers={answers}")
  tab.click("Shape: A hole")
  expect tab.address() == "/?answers={answers}&ask=shape&strip=2"

  next_shift = open_tab(tab.address(), browser: "phone")
  expect next_shift.texts(css(".answers b")) == [
    "Evenly spaced", "5,660 ± 40 mm over 2 gaps", "A hole", "Can’t tell",
    "Rough", "Paler", "Holds one line",
  ]
  expect next_shift.is_visible("Is it a hole, a dent or a streak?")
  expect next_shift.is_visible("Practice strip 2 of 6")
}

test "a link's fields can come in any order, and the next step writes them afresh" {
  tab = open_tab("/?settings=wire-14000&utm_source=x&ask=face&answers=hole.repeats.dent")
  expect tab.texts(css(".answers li:not(.blank) b")) == ["Evenly spaced", "A dent"]
  expect heading(tab) == "Which face shows it?"
  tab.click("The top")
  expect tab.address() == "/?answers=repeats.dent.top&settings=wire-14000"
  expect heading(tab) == "How far apart are the marks?"
}

test "answers that a link sets aside count for nothing unless it has a practice strip" {
  tab = open_tab("/?answers=repeats&aside=hole")
  tab.click("Try a practice strip")
  expect tab.address() == "/?strip=1&aside=repeats"
}

test "a damaged answer in a link is dropped with no notice" {
  tab = open_tab("/?answers=repeats.4712-20-1.unsure-face.clean-top_dryers)")
  expect heading(tab) == "2 parts are tied" and tab.count(css("main [role=alert]")) == 0
  expect suspects_shown(tab) == ["Bottom dryers", "Top dryers"]
}

test "a setting that can't be read is taken as standard, and the page says so" {
  tab = open_tab("/?answers=repeats.2843-5-1&settings=smooth_roll-29.forming-25_35")
  expect heading(tab) == "It’s probably the smooth roll"
  expect tab.texts(css("#label-dandy_roll span")) == ["Too big: 2,897 to 2,926 mm"]
  expect tab.texts(css(".masthead + .notice"))
    == ["A setting in this link couldn’t be read, so it’s taken as standard."]
  expect open_tab("/?settings=forming-25_35").count(css(".notice")) == 0
}

test "settings stay in the address at every step, and outlast Start over" {
  tab = open_tab("/?settings=wire-14000")
  tab.click("Evenly spaced")
  tab.type("Distance, mm", "14000")
  expect tab.address() == "/?answers=repeats&typed=14000-20-1&settings=wire-14000"
  tab.click("Start over")
  expect tab.address() == "/?settings=wire-14000"
}
