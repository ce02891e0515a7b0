// link.stet proves that its text reads back. These tests cover the rest of an answer's way, from
// the control that's pressed, through the address, to the list of answers.
import test_tabs { css, open_tab }
import ./rules/questions { Sign }

with test_tabs

test "every sign comes back from the address" {
  sign = each(Sign.all)
  tab = open_tab("/?ask={sign.question.name}")
  tab.click(words.choice(sign))
  tab.reload()
  expect tab.texts(css(".answers li:not(.blank) b")) == [words.choice(sign)]
}

test "every doubt comes back from the address, beside its own question" {
  question = each(Question.all)
  tab = open_tab("/?ask={question.name}")
  tab.click("Can’t tell")
  tab.reload()
  expect tab.texts(css(".answers li:not(.blank) .entry > *"))
    == [words.topic(question), "Can’t tell"]
}

test "the smallest and largest readings come back from the address" {
  (distance, tolerance, gaps, listed) =
    each(("1", "0", "1", "1 ± 0 mm"), ("999,999", "9,999", "20", "999,999 ± 9,999 mm over 20 gaps"))
  tab = open_tab("/?ask=spacing")
  tab.type("Distance, mm", distance)
  tab.type("Give or take, mm", tolerance)
  tab.type("Gaps spanned", gaps)
  tab.click("Use this measurement")
  tab.reload()
  expect tab.texts(css(".answers li:not(.blank) b")) == [listed]
}

test "a link hands on all seven answers in order, with the picked question and the strip" {
  answers = "steady.5660-40-2.unsure-face.repeats.pale.hole.rough"
  tab = open_tab("/?strip=2&answers={answers}")
  tab.click("Shape: A hole")
  expect tab.address() == "/?answers={answers}&ask=shape&strip=2"

  next_shift = open_tab(tab.address(), browser: "phone")
  expect next_shift.texts(css(".answers b")) == [
    "Evenly spaced", "5,660 ± 40 mm over 2 gaps", "A hole", "Can’t tell",
    "Rough", "Paler", "Holds one line",
  ]
  expect next_shift.is_visible("Is it a hole, a dent or a streak?")
  expect next_shift.is_visible("Practice strip 2 of 6")
}
