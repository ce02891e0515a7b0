import test_tabs { css, in_row, open_tab }
import ../rules/example { example_link }
import ./helpers { heading, measure, suspects_shown }

with test_tabs

// This begins with the example in README.md.
test "a dark mark every 2,830 mm is traced to the dandy roll" {
  tab = open_tab("/")
  tab.click("Evenly spaced")
  expect heading(tab) == "How far apart are the marks?"
  measure(tab, "2830")
  expect suspects_shown(tab) == ["Dandy roll", "Grooved roll", "Smooth roll"]
  expect heading(tab) == "How does it look against the light?"
  tab.click("Darker")
  expect heading(tab) == "It’s probably the dandy roll" and suspects_shown(tab) == ["Dandy roll"]
  expect tab.texts(css(".checks h3")) == ["A dented cover"]
  expect tab.address() == "/?answers=repeats.2830-20-1.dark"
  expect tab.is_visible("Strobe the cover for a flat or a crease in the mesh.")
  expect tab.texts(css(".more button")) == ["Shape", "Face", "Surface", "Position"]

  tab.click("Shape")
  tab.click("A dent")
  expect heading(tab) == "It’s probably the dandy roll"
  expect tab.texts(css(".more button")) == ["Face", "Surface", "Position"]
}

test "a mark that doesn't repeat isn't offered a measurement to confirm it" {
  tab = open_tab("/?answers=unbroken.rough.top.clean-bottom_dryers")
  expect heading(tab) == "It’s probably the granite roll"
  expect tab.texts(css(".more button")) == ["Shape", "Backlight", "Position"]
}

test "a tie names the can't tell that would break it, and no other" {
  tab = open_tab("/?answers=repeats.4712-20-1.unsure-light.unsure-face")
  expect heading(tab) == "2 parts are tied"
  expect tab.texts(css(".checks b")) == ["Top dryers", "Bottom dryers"]
  expect tab.texts(css(".more button")) == ["Face"]
  tab.click("Face")
  tab.click("The underside")
  expect heading(tab) == "It’s probably the top dryers"
}

test "the closer size doesn't win a tie, but a closer measurement does" {
  tab = open_tab("/?answers=repeats.2843-20-1.pale.both")
  expect tab.texts(css(".checks b")) == ["Dandy roll", "Smooth roll"]
  tab.click(css(".more button", text: "Spacing"))
  tab.type("Give or take, mm", "5")
  tab.click("Use this measurement")
  expect heading(tab) == "It’s probably the smooth roll"
}

test "two close sizes aren't called tied before they've been measured" {
  // The couch roll is 3,142 mm round and the suction roll 3,157.
  tab = open_tab("/?answers=repeats.underside.plain.dark.steady.unsure-shape")
  expect heading(tab) == "How far apart are the marks?"
  measure(tab, "3130")
  expect heading(tab) == "It’s probably the couch roll"
}

test "sizes that one gap leaves tied are offered again, and three gaps separate them" {
  tab = open_tab("/?answers=repeats.underside.plain.dark.steady.unsure-shape.3150-20-1")
  expect tab.texts(css(".checks b")) == ["Couch roll", "Suction roll"]
  expect tab.texts(css(".more button")) == ["Spacing", "Shape"]
  tab.click(css(".more button", text: "Spacing"))
  measure(tab, "9470", gaps: "3")
  expect heading(tab) == "It’s probably the suction roll"
}

test "a tie of four parts lists every one of their faults" {
  tab = open_tab("/?answers=glazed.repeats.unsure-spacing.unsure-shape.unsure-face.unsure-light")
  expect heading(tab) == "4 parts are tied"
  expect tab.texts(css(".checks b"))
    == ["Top size roll", "Bottom size roll", "Calender roll", "King roll"]
  expect tab.texts(css(".more button")) == ["Spacing", "Shape", "Face", "Backlight"]
}

test "a tie that nothing can break says so" {
  tab = open_tab("/?answers=scattered.rough.both")
  expect tab.texts(css(".checks b")) == ["Granite roll", "Smooth roll"]
  expect tab.is_visible("No other question separates them, so look at each.")
}

test "someone who can't tell anything ends with every part tied" {
  tab = open_tab("/")
  for _ in 0..7 { tab.click("Can’t tell") }
  expect heading(tab) == "20 parts are tied" and tab.count(css(".more button")) == 7
}

test "can't tell is offered again if it could separate the last part's faults, and not otherwise" {
  // The top felt's seam leaves a streak and its wad a dent, but both mark the top.
  tab = open_tab("/?answers=repeats.9530-5-1.unsure-shape.unsure-light.unsure-face")
  expect heading(tab) == "It’s probably the top felt" and tab.count(css(".checks h3")) == 2
  expect tab.texts(css(".more button")) == ["Shape", "Surface", "Backlight", "Position"]
  tab.click("Shape")
  tab.click("A dent")
  expect tab.texts(css(".checks h3")) == ["A wad pressed into the nap"]
  expect tab.texts(css(".more button")) == ["Surface", "Position"]
}

test "a tie inside every range offers to narrow the stretch, which can break it" {
  tab = open_tab("/?answers=repeats.21460-20-1.unsure-face&settings={example_link}")
  expect tab.texts(css(".checks b")) == ["Top dryer felt", "Bottom dryer felt"]
  expect tab.texts(css(".more button")) == ["Face", "Narrow the stretch"]
  expect tab.has_text(css("#stage"), "A better tape can’t help")
  tab.click("Narrow the stretch")
  tab.type("Drying most stretch, %", "0.2")
  tab.click("Save")
  expect heading(tab) == "It’s probably the top dryer felt"
}

test "the spacing is offered once the tolerance reaches outside a range" {
  // The dryer felts' ranges share 21,440 to 21,487.
  (reading, offered) = each(
    ("21460-21-1", "Spacing, Face"),
    ("21467-20-1", "Face, Narrow the stretch"),
    ("21468-20-1", "Spacing, Face"),
    ("42920-40-2", "Face, Narrow the stretch"),
    ("42920-41-2", "Spacing, Face"),
  )
  tab = open_tab("/?answers=repeats.{reading}.unsure-face&settings={example_link}")
  expect tab.texts(css(".more button")).join(", ") == offered
}

test "twins share a range, so no stretch could separate them" {
  tab = open_tab("/?answers=repeats.4724-5-1.unsure-face&settings={example_link}")
  expect tab.texts(css(".more button")) == ["Face"]
}

test "crossing off one of two tied parts names the other, until that's undone" {
  tab = open_tab("/?answers=repeats.4712-20-1.unsure-face")
  expect tab.texts(css(".checks button")) == ["Looked, it’s clean", "Looked, it’s clean"]
  tab.click(in_row("Top dryers", "Looked, it’s clean"))
  expect tab.texts(css("#label-top_dryers.out span")) == ["Looked at: clean"]
  expect heading(tab) == "It’s probably the bottom dryers"

  if each(true, false) { tab.click("Withdraw Top dryers") } else { tab.back() }
  expect heading(tab) == "2 parts are tied"
    and suspects_shown(tab) == ["Bottom dryers", "Top dryers"]
}

test "a part with two faults has one button, which crosses off both" {
  tab = open_tab("/?answers=repeats.9515-20-1.unsure-shape.unsure-light.unsure-face.unsure-surface")
  expect tab.texts(css(".checks b, .checks h3, .checks button")) == [
    "Bottom felt", "Grit lodged in the nap", "Looked, it’s clean",
    "Top felt", "A worn seam", "A wad pressed into the nap", "Looked, it’s clean",
  ]
  tab.click(in_row("Top felt", "Looked, it’s clean"))
  expect tab.texts(css(".checks h3")) == ["Grit lodged in the nap"]
  tab.click("Looked, it’s clean")
  expect heading(tab) == "Nothing on this machine fits"
}

test "a double click crosses off only one part" {
  tab = open_tab("/?answers=repeats.4712-20-1.unsure-face")
  tab.double_click(in_row("Top dryers", "Looked, it’s clean"))
  expect heading(tab) == "It’s probably the bottom dryers"
}

test "the top dryers are named for a mark underneath, and the bottom dryers for one on top" {
  (face, named, faded, reason) = each(
    ("The underside", "top dryers", "bottom_dryers", "Would show on top"),
    ("The top", "bottom dryers", "top_dryers", "Would show underneath"),
  )
  tab = open_tab("/")
  tab.click("Evenly spaced")
  measure(tab, "4,712")
  tab.click(face)
  expect heading(tab) == "It’s probably the {named}"
  expect tab.texts(css("#label-{faded}.out span")) == [reason]
}

test "the top dryer felt marks the top, though its cylinders don't" {
  expect heading(open_tab("/?answers=repeats.21440-20-1.top")) == "It’s probably the top dryer felt"
}

test "a scored shell ties with a nicked doctor blade" {
  tab = open_tab("/?answers=unbroken.streak.top.rough.even.steady")
  expect tab.texts(css(".checks b, .checks h3"))
    == ["Granite roll", "A nick in the doctor blade", "Bottom dryers", "A scored shell"]
  expect tab.is_visible("No other question separates them, so look at each.")
}

test "dust from the top dryers' doctors shows underneath" {
  tab = open_tab("/?answers=scattered.streak.underside.rough")
  expect heading(tab) == "It’s probably the top dryers"
  expect tab.texts(css(".checks h3")) == ["Dust falling from a doctor"]
}

test "a tie of five parts lists none of them" {
  tab = open_tab("/?answers=scattered.hole.unsure-face.unsure-surface.unsure-light")
  expect heading(tab) == "5 parts are tied" and tab.count(css(".checks")) == 0
  expect tab.texts(css("#stage .advice"))
    == ["They’re the ones still in color above. Another answer would shorten the walk."]
  expect tab.texts(css(".more button")) == ["Face", "Surface", "Backlight"]
}

test "a miscount that lands on another part's size names that part, with no hint" {
  // This is two gaps of the dryers, counted as three.
  tab = open_tab("/?answers=repeats.9424-20-3")
  expect heading(tab) == "It’s probably the couch roll" and tab.count(css(".miscount")) == 0
}
