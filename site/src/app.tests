import test_tabs { BrowserTab, css, open_tab, wait }
import ./rules/faults { faults_of }
import ./rules/machine { Part, Section }
import ./rules/settings { standard }
import ./views/helpers { measure, save_entries, save_example_settings, use_saved }

with test_tabs

test "no screen is wider than a phone" {
  set_time_limit(120s)
  tab = open_tab("/")
  tab.resize(340, 700)
  for answers in [
    "", "repeats", "repeats.3765-20-1", "repeats.4712-20-1.unsure-face", "5660-40-2&ask=spacing",
  ] {
    tab.visit("/?strip=1&answers={answers}")
    expect not tab.overflows_horizontally(css("html"))
  }
}

test "the largest settings and reading are judged, and fit a phone" {
  set_time_limit(120s)
  sizes = Part.all[1..].map(part => "{part.name}-50000")
  stretches = Section.all.map(section => "{section.name}--50_100")
  tab = open_tab(
    "/?answers=repeats.999999-9999-20&ask=spacing&settings={(sizes + stretches).join(".")}"
  )
  tab.resize(340, 700)
  expect tab.count(css(".gauge .fits")) == 19 and tab.count(css(".notice")) == 0
  expect not tab.overflows_horizontally(css("html"))
}

test "every part can be crossed off with every question answered, and that fits a phone" {
  set_time_limit(120s)
  crossed_off = Part.all.map(part => "clean-{part.name}").join(".")
  tab = open_tab("/?answers=repeats.21380-20-1.dent.underside.plain.even.wanders.{crossed_off}")
  tab.resize(340, 700)
  expect tab.count(css(".crossed-off")) == 20 and tab.texts(css("#tally")) == ["0 parts left"]
  expect tab.texts(css(".checks button")) == ["Suspect the bottom dryer felt again"]
  expect not tab.overflows_horizontally(css("html"))
}

test "a phone's first screen shows a whole choice" {
  set_time_limit(120s)
  tab = open_tab("/")
  tab.resize(390, 844)
  for address in ["/", "/?settings=granite_roll-50000.pressing-10_20", "/?settings=wire-14000.x"] {
    tab.visit(address)
    choice = tab.bounding_box("Evenly spaced")
    expect choice.y + choice.height <= 844.0
  }
}

test "on a phone, the notice about saved settings leaves room for a choice, and stays in sight" {
  save_example_settings(open_tab("/"))
  tab = open_tab("/?utm_source=x")
  tab.resize(390, 844)
  choice = tab.bounding_box("Evenly spaced")
  expect choice.y + choice.height <= 844.0

  tab.visit("/?answers=repeats.2796-20-1.top")
  tab.click("Take one back")
  wait(1s)
  (miniature, notice) = (tab.bounding_box(css(".overview")), tab.bounding_box(css(".notice")))
  expect miniature.y + miniature.height <= notice.y and notice.y + notice.height <= 844.0
}

test "the settings fit a phone, with Save in sight" {
  if each(false, true) { save_example_settings(open_tab("/")) }
  tab = open_tab("/?settings=standard")
  tab.resize(340, 700)
  tab.click("Machine settings")
  wait(1s)
  save = tab.bounding_box("Save")
  expect save.x + save.width <= 340.0 and save.y + save.height <= 700.0
  expect not tab.overflows_horizontally(css(".entries"))
}

test "on a phone, the drawing slides to the suspect, and to a section that's pressed" {
  tab = open_tab("/?answers=repeats")
  tab.resize(390, 800)
  measure(tab, "1885")
  wait(1s)
  expect 0.0 < tab.bounding_box(css("#label-calender_roll")).x < 290.0
  expect tab.count(css(".overview .suspect")) == 1
  tab.click(css(".sections button:nth-child(2)"))
  expect 0.0 < tab.bounding_box(css("#label-grooved_roll")).x < 290.0
}

test "on a phone, the smooth roll is in sight when it's the culprit" {
  tab = open_tab("/?answers=repeats.2830-20-1.pale")
  tab.resize(390, 800)
  tab.click("The underside")
  wait(1s)
  expect is_in_sight(tab, "[data-part=smooth_roll]")
}

test "on a phone, any part that's left alone is in sight with its label and its section" {
  set_time_limit(120s)
  tab = open_tab("/")
  tab.resize(390, 800)
  var hidden = List<Part>()
  for part in Part.all {
    signs = faults_of(part, standard)[0].signs.reversed().map(sign => "{sign.name}").join(".")
    tab.visit("/?answers={signs}.{part.turn_mm else 1}-0-1")
    wait(1s)
    expect tab.texts(css(".label:not(.out) b")) == [part.label]
    expect is_in_sight(tab, ".group[aria-label={part.section.label}] .kicker")
    if not selectors_for(part).all(selector => is_in_sight(tab, selector)) { hidden.push(part) }
  }

  expect hidden == []
}

test "on a phone, a section that's pressed is shown from its start" {
  set_time_limit(120s)
  tab = open_tab("/")
  tab.resize(340, 700)
  for at, section in Section.all {
    tab.click(css(".sections button:nth-child({at + 1})"))
    wait(1s)
    selectors = Part.all.filter(part => part.section == section).flat_map(selectors_for)
    first = selectors.sorted_by(selector => tab.bounding_box(css(selector)).x.to_int_clamped())[0]
    expect is_in_sight(tab, first)
  }
}

test "each label stands under its own section's heading" {
  set_time_limit(120s)
  tab = open_tab("/")
  tab.resize(1_280, 800)
  for part in Part.all {
    heading = tab.bounding_box(css(".sections button:nth-child({Int(part.section) + 1})"))
    label = tab.bounding_box(css("#label-{part.name}"))
    expect heading.x <= label.x and label.x + label.width <= heading.x + heading.width
  }
}

// These select the part's drawing and its label.
fn selectors_for(part: Part) -> List<Text> { ["[data-part={part.name}]", "#label-{part.name}"] }

// Whether all of the element is within the width that the drawing scrolls in.
fn is_in_sight(tab: BrowserTab, selector: Str) -> Bool {
  (frame, box) = (tab.bounding_box(css("#scroller")), tab.bounding_box(css(selector)))
  frame.x <= box.x and box.x + box.width <= frame.x + frame.width
}

// Whether all of the focused control is in a window of this size. The miniature machine can cover
// only what comes after the large drawing.
fn is_focus_in_sight(tab: BrowserTab, width: Int, height: Int) -> Bool {
  box = tab.bounding_box(css(":focus"))
  covers = if tab.count(css(".desk :focus")) > 0 {
    tab.bounding_boxes(css(".overview"))
  } else {
    []
  }

  top = covers.map(cover => cover.y + cover.height).first() else 0.0
  top <= box.y
    and box.y + box.height <= F64(height)
    and 0.0 <= box.x
    and box.x + box.width <= F64(width)
}

const four_tied =
  "/?answers=repeats.3300-200-1.unsure-shape.unsure-light.unsure-face.unsure-surface"

test "on a phone, going up with Shift+Tab shows each part that Enter would cross off" {
  set_time_limit(120s)
  tab = open_tab(four_tied)
  tab.resize(390, 740)
  tab.focus("Start over")
  var reached = 0
  while reached < 4 {
    tab.press("shift+tab")
    expect is_focus_in_sight(tab, 390, 740)
    if tab.count(css(".checks :focus")) == 1 {
      reached += 1
      miniature = tab.bounding_box(css(".overview"))
      expect miniature.y + miniature.height <= tab.bounding_box(css(".checks li:has(:focus) b")).y
    }
  }
}

test "in a narrow window, every control is in sight when the keyboard reaches it, up or down" {
  set_time_limit(3m)
  (address, width, height) = each(
    (four_tied, 390, 740),
    ("/?answers=repeats.clean-wire&typed=2830-20-1", 340, 560),
    ("/?answers=repeats.3770-20-1.hole.clean-calender_roll", 630, 560),
    ("/?answers=repeats&ask=face&strip=1", 390, 560),
  )
  save_example_settings(open_tab("/"))
  tab = open_tab(address)
  tab.resize(width, height)
  (first, last) = (css(".tools button:first-child"), "Start over")
  tab.focus(last)
  var hidden = List<Text>()
  for (key, end) in [("shift+tab", first[..]), ("tab", last)] {
    while not tab.is_focused(end) {
      tab.press(key)
      if not is_focus_in_sight(tab, width, height) { hidden.push(tab.name_of(css(":focus"))) }
    }
  }

  expect hidden == []
}

test "Enter presses a button as a click does" {
  save_entries(open_tab("/"), [("Wire size, mm", "14000")])
  (address, button) = each(
    ("/?answers=repeats&ask=face", "The underside"),
    ("/?answers=repeats&ask=face", "Can’t tell"),
    ("/?answers=repeats&ask=face", "Leave it as it is"),
    ("/?answers=repeats&ask=face", "Spacing: Not asked"),
    ("/?answers=repeats.1885-20-1", "Looked, it’s clean"),
    ("/?answers=repeats", use_saved),
    ("/?answers=repeats", "Try a practice strip"),
    ("/?strip=1", "Stop practicing"),
  )
  (clicked, keyed) = (open_tab(address), open_tab(address))
  clicked.click(button)
  keyed.press_in(button, "enter")
  expect keyed.address() == clicked.address() and keyed.address() != address
}

test "the machine can be paused and run again" {
  tab = open_tab("/")
  tab.click("Pause")
  expect (tab.attribute(css("figure"), "style") else "").contains("paused")
  tab.click("Run")
  expect (tab.attribute(css("figure"), "style") else "").contains("running")
}

test "the page survives random use" {
  set_time_limit(120s)
  open_tab(each("/", "/?answers=repeats&strip=3")).run_random_steps(80)
}
