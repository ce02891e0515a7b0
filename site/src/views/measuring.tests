import test_tabs { BrowserTab, css, open_tab }
import ../rules/example { example_link }
import ./helpers {
  cross_off, heading, measure, open_spacing, save_entries, suspects_shown, type_reading, use_saved,
}

with test_tabs

test "the gauge shows what fits as the distance is typed, and the drawing then agrees" {
  tab = open_tab("/")
  tab.click("Evenly spaced")
  tab.type("Distance, mm", "2830")
  expect tab.texts(css(".gauge b")) == [
    "Top size roll", "Bottom size roll", "Grooved roll", "Dandy roll", "Smooth roll", "Couch roll",
  ]
  expect tab.texts(css(".gauge span"))
    == ["317 mm under", "317 mm under", "Fits", "Fits", "Fits", "312 mm over"]

  // The grooved roll is 18 mm under, on a scale that ends at 60 mm.
  expect tab.attribute(css(".gauge li:nth-child(3) circle"), "cx") == "-30.0"
  band_width = tab.attribute(css(".gauge li:nth-child(3) rect"), "width")?.to_float() else 0.0
  expect band_width.is_near(200.0 / 3.0, 0.01)
  expect suspects_shown(tab).size == 19 and tab.count(css(".kept-anyway")) == 0
  tab.click("Use this measurement")
  expect suspects_shown(tab) == ["Dandy roll", "Grooved roll", "Smooth roll"]
}

test "the gauge heeds the other answers, but not the measurement that's being replaced" {
  // The smooth roll is within the tolerance too, but leaves no dent.
  tab = open_tab("/?answers=repeats.dent.9500-20-1&ask=spacing")
  tab.type("Distance, mm", "2832")
  expect tab.texts(css(".gauge .fits b")) == ["Grooved roll", "Dandy roll"]
  tab.click("Use this measurement")
  expect suspects_shown(tab) == ["Dandy roll", "Grooved roll"]
}

test "spanning four gaps separates rolls that one gap leaves tied" {
  tab = open_tab("/?answers=repeats")
  tab.type("Gaps spanned", "4")
  expect tab.is_visible("4 gaps between 5 marks") and tab.count(css(".measuring circle")) == 5
  tab.type("Distance, mm", "11,310")
  tab.press_in("Distance, mm", "enter")
  expect suspects_shown(tab) == ["Dandy roll"]
}

test "a looser tolerance ties more parts" {
  tab = open_tab("/?answers=repeats")
  measure(tab, "9500", tolerance: "30")
  expect suspects_shown(tab) == ["Bottom felt", "Top felt"]
}

test "a measurement that's missing or impossible isn't taken" {
  (field, entry) = each(
    ("Distance, mm", ""),
    ("Distance, mm", "0"),
    ("Distance, mm", "2.83"),
    ("Distance, mm", "far"),
    ("Give or take, mm", ""),
    ("Give or take, mm", "-5"),
    ("Gaps spanned", "0"),
    ("Gaps spanned", "21"),
  )
  tab = open_tab("/?answers=repeats")
  tab.type("Distance, mm", "2830")
  tab.type(field, entry)
  tab.click("Use this measurement")
  expect heading(tab) == "How far apart are the marks?" and suspects_shown(tab).size == 19
}

test "can't tell ignores a distance that was typed" {
  tab = open_tab("/?answers=repeats")
  tab.type("Distance, mm", "2830")
  tab.click("Can’t tell")
  expect tab.is_visible("Question 3") and suspects_shown(tab).size == 19
}

test "the gauge says so when no suspect repeats" {
  tab = open_tab("/?answers=scattered&ask=spacing")
  tab.type("Distance, mm", "2830")
  expect tab.is_visible("Nothing that fits your other answers leaves evenly spaced marks.")
}

test "measuring between marks that may be scattered doesn't clear the part that made them" {
  // The strip has two dents from hairs that the bottom felt has shed. They happen to be about as
  // far apart as the suction roll is round.
  tab = open_tab("/?answers=unsure-rhythm.dent")
  tab.type("Distance, mm", "3150")
  expect tab.texts(css(".gauge .fits b")) == ["Suction roll"]
  expect tab.texts(css(".kept-anyway"))
    == ["Scattered marks can be any distance apart, so 4 parts would stay anyway."]
  tab.click("Use this measurement")
  expect suspects_shown(tab)
    == ["Bottom felt", "Calender roll", "Dandy roll", "Suction roll", "Top dryer felt"]
}

test "a typed measurement is still there after another answer is mended" {
  tab = open_tab("/?answers=repeats.hole")
  type_reading(tab, "10050", gaps: "4")
  expect tab.count(css(".gauge .fits")) == 0
  tab.click("Shape: A hole")
  tab.click("A streak")
  expect tab.value("Distance, mm") == "10050" and tab.value("Gaps spanned") == "4"
  expect tab.texts(css(".gauge .fits b")) == ["Top size roll", "Bottom size roll"]
}

type Detour = reload | other_question | withdrawal | practice | other_question_and_back

test "a typed measurement outlasts any detour" {
  tab = open_tab(each("/?answers=repeats.dent", "/?answers=repeats.dent.2830-20-1&ask=spacing"))
  type_reading(tab, "11310", tolerance: "5", gaps: "4")
  match each(Detour.all) {
    :reload => tab.reload()
    :other_question => tab.click("Face: Not asked")
    :withdrawal => tab.click("Withdraw Rhythm")
    :practice => {
      tab.click("Try a practice strip")
      tab.click("Evenly spaced")
      expect tab.value("Distance, mm") == ""
      measure(tab, "2830")
      tab.click("Stop practicing")
    }
    :other_question_and_back => {
      tab.click("Face: Not asked")
      tab.back()
    }
  }

  open_spacing(tab)
  tab.click("Use this measurement")
  expect tab.is_visible("Spacing: 11,310 ± 5 mm over 4 gaps")
}

test "a typed measurement isn't kept once it's been given up" {
  tab = open_tab("/?answers=repeats.2830-20-1&ask=spacing")
  tab.type("Distance, mm", "9500")
  (button, left) = each(
    ("Start over", ""),
    ("Can’t tell", ""),
    ("Withdraw Spacing", ""),
    ("Leave it as it is", "2830"),
  )
  tab.click(button)
  open_spacing(tab)
  expect tab.value("Distance, mm") == left
}

fn figures(tab: BrowserTab) -> List<Text> {
  ["Distance, mm", "Give or take, mm", "Gaps spanned"].map(field => tab.value(field))
}

// Checks that the form shows this distance now, after a detour to Rhythm, and after a reload.
fn expect_lasting(tab: BrowserTab, distance: Str) {
  expect figures(tab) == [distance, "20", "1"]
  tab.click("Rhythm: Evenly spaced")
  tab.click("Leave it as it is")
  expect figures(tab) == [distance, "20", "1"]
  tab.reload()
  expect figures(tab) == [distance, "20", "1"]
}

test "Back brings back the figures that were typed before, at once" {
  earlier = each("2380", "")
  tab = open_tab("/")
  tab.click("Evenly spaced")
  tab.type("Distance, mm", earlier)
  cross_off(tab, :wire)
  tab.type("Distance, mm", "2830")
  tab.back()
  expect_lasting(tab, earlier)
}

test "taking back the spacing's answer gives up what was typed for it, at once" {
  tab = open_tab("/")
  tab.click("Evenly spaced")
  tab.click("Can’t tell")
  open_spacing(tab)
  tab.type("Distance, mm", "2830")
  tab.click("Take one back")
  expect_lasting(tab, "")
}

test "leaving the spacing as it is keeps what was typed, if the key is asking for it anyway" {
  tab = open_tab("/")
  tab.click("Evenly spaced")
  tab.type("Distance, mm", "2830")
  open_spacing(tab)
  tab.click("Leave it as it is")
  expect_lasting(tab, "2830")
}

test "a figure that's cleared to be typed again isn't filled in for him, even at a crossing-off" {
  tab = open_tab(each("/?answers=repeats", "/?answers=repeats.14360-30-1&ask=spacing"))
  type_reading(tab, "2830", tolerance: "")
  expect figures(tab) == ["2830", "", "1"]
  cross_off(tab, :wire)
  expect figures(tab) == ["2830", "", "1"]
}

fn is_measuring(tab: BrowserTab) -> Bool { tab.count(css(".measuring")) == 1 }

// A reload and a detour both build the form anew from the address, as a new tab does.
fn expect_address_to_match(tab: BrowserTab) {
  if not is_measuring(tab) { return }
  fresh = open_tab(tab.address())
  expect figures(tab) == figures(fresh) and tab.texts(css(".gauge")) == fresh.texts(css(".gauge"))
  fresh.close()
}

test "after any step, or Back or Forward over it, the form shows just the figures that are kept" {
  step = each(
    "Use this measurement",
    "Can’t tell",
    "Leave it as it is",
    "Take one back",
    "Start over",
    "Withdraw Spacing",
    "Withdraw Rhythm",
    "Withdraw Wire",
    "Spacing: Not asked",
    use_saved,
  )
  if step == use_saved { save_entries(open_tab("/"), [("Wire size, mm", "14000")]) }
  tab = open_tab(
    each(
      "/?answers=repeats.clean-wire",
      "/?answers=clean-wire.repeats&ask=spacing",
      "/?answers=clean-wire.repeats.unsure-spacing&ask=spacing",
      "/?answers=clean-wire.repeats.9500-30-1&ask=spacing",
    )
  )
  type_reading(tab, "4760", gaps: "2")
  if not tab.is_visible(step) { return }
  before = tab.address()
  tab.click(step)
  expect_address_to_match(tab)
  if tab.address() == before { return }

  if is_measuring(tab) { type_reading(tab, "2830", tolerance: "5") }

  tab.back()
  expect figures(tab)[0] == "4760"
  expect_address_to_match(tab)
  tab.forward()
  expect_address_to_match(tab)
}

test "figures typed for a practice strip aren't left in the real strip's form" {
  tab = open_tab("/?answers=repeats")
  real = each("", "9500")
  tab.type("Distance, mm", real)
  tab.click("Try a practice strip")
  tab.click("Evenly spaced")
  tab.type("Distance, mm", "2830")
  tab.click("Stop practicing")
  expect tab.value("Distance, mm") == real
}

test "the gauge draws a range, and counts from its nearer end" {
  // The breast roll's range is 2,447 to 2,472, on a scale that ends 60 mm from the reading.
  (distance, gaps, verdict, bar) = each(
    ("2426", "1", "21 mm over", "M35.0 17v-8H76.7v8z"),
    ("2460", "1", "Fits", "M-21.7 17v-8H20.0v8z"),
    ("9909", "4", "21 mm under", "M-100 17l-5-4 5-4H-35.0v8z"),
    ("9788", "4", "Fits", "M0.0 17v-8H100l5 4-5 4z"),
  )
  tab = open_tab("/?answers=repeats&settings={example_link}")
  type_reading(tab, distance, gaps: gaps)
  expect tab.texts(css(".gauge li:has(.range) b")) == ["Breast roll"]
  expect tab.texts(css(".gauge li:has(.range) span")) == [verdict]
  expect tab.attribute(css(".gauge .range"), "d") == bar
}
