import test_tabs { BrowserTab, css }
import ../rules/example { example_settings }
import ../rules/machine { Part }
import ../rules/settings { percent }

// The parts that the drawing labels as suspects, in alphabetical order.
pub fn suspects_shown(tab: BrowserTab) -> List<Text> {
  tab.texts(css(".label:not(.out) b")).sorted()
}

pub fn heading(tab: BrowserTab) -> Text { tab.texts(css("#stage h2")).join("|") }

// Picks Spacing under "Your answers", whatever its answer is.
pub fn open_spacing(tab: BrowserTab) { tab.click(css(".answers li:nth-child(2) .entry")) }

// Fills in the open form for the spacing. A figure that isn't given stays as it is.
pub fn type_reading(tab: BrowserTab, distance: Str, tolerance: Str? = none, gaps: Str? = none) {
  tab.type("Distance, mm", distance)
  if tolerance is some(figure) { tab.type("Give or take, mm", figure) }
  if gaps is some(figure) { tab.type("Gaps spanned", figure) }
}

pub fn measure(tab: BrowserTab, distance: Str, tolerance: Str? = none, gaps: Str? = none) {
  type_reading(tab, distance, tolerance: tolerance, gaps: gaps)
  tab.click("Use this measurement")
}

pub fn cross_off(tab: BrowserTab, part: Part) {
  tab.click(css("#label-{part.name}"))
  tab.click(css("dialog button", text: "Looked, it’s clean"))
}

// Opens the settings, types each entry in the field with its label, and presses Save.
pub fn save_entries(tab: BrowserTab, entries: [(Str, Str)]) {
  tab.click("Machine settings")
  for (field, entry) in entries { tab.type(field, entry) }
  tab.click("Save")
}

// Types the example's stretch into the form, and saves it. The other fields stay as they are.
pub fn save_example_settings(tab: BrowserTab) {
  tab.click("Machine settings")
  for change in example_settings.changes() {
    :stretch(section, stretch) = change else panic("the example has only stretches")
    tab.type("{section.label} least stretch, %", "{percent(stretch.least)}")
    tab.type("{section.label} most stretch, %", "{percent(stretch.most)}")
  }

  tab.click("Save")
}

pub const use_saved = "Use my saved settings"

pub fn says_saved_are_unused(tab: BrowserTab) -> Bool {
  tab.has_text(css("main"), "Your saved settings aren’t in use.")
}

pub fn warns_of_replacing(tab: BrowserTab) -> Bool {
  tab.has_text(css("dialog"), "Saving replaces your saved settings")
}
