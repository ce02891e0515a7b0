// The settings as they're kept in the page's address, such as "smooth_roll-2796.forming-25_35".
// Only those that aren't standard are written, and a stretch is in tenths of a percent.
import ./link_words { is_in_a_word, words_read_back, words_split_back }
import ./machine { Part, Section }
import ./settings { Setting, Settings, Stretch, Tenths, Turn, changes_are_enough }

pub fn write(settings: Settings) -> Text {
  claim not read(result).is_damaged
  claim every part: Part {
    read(result).settings.size_mm(part) == settings.size_mm(part)
  }

  claim every section: Section {
    read(result).settings.stretch(section) == settings.stretch(section)
  }

  claim every byte in result.bytes { byte == '.' or is_in_a_word(byte) }

  if settings.is_standard() { return "standard" }
  changes = settings.changes()
  words = changes.map(write_setting)
  proof words_split_back(words)
  proof words_read_back(words, changes, word => read_setting(word))
  text = words.join(".")
  prove identical(read(text).settings, Settings.of(changes))
  proof changes_are_enough(settings)
  text
}

fn write_setting(setting: Setting) -> Text {
  claim read_setting(result) == setting or (setting is :size(part, _) and part.turn_mm is none)
  claim every byte in result.bytes { is_in_a_word(byte) }

  match setting {
    :size(part, size_mm) => "{part.name}-{size_mm}"
    :stretch(section, stretch) => "{section.name}-{stretch.least}_{stretch.most}"
  }
}

pub data Linked { settings: Settings, is_damaged: Bool }

// A word that can't be read is left out, so its setting stays standard.
pub fn read(text: Str) -> Linked {
  claim never panics

  if text is "" | "standard" {
    return Linked { settings: settings.standard, is_damaged: false }
  }

  words = text.split('.').list()
  readable = words.filter_map(word => read_setting(word))
  Linked { settings: Settings.of(readable), is_damaged: readable.size < words.size }
}

fn read_setting(word: Str) -> Setting? {
  (name, some(figures)) = word.cut('-') else return none
  if Part.from_name(name) is some(part) and part.turn_mm is not none {
    return Setting.size(part, try Turn.of(try figures.to_int()))
  }

  (first, some(second)) = figures.cut('_') else return none
  (least, most) = (try Tenths.of(try first.to_int()), try Tenths.of(try second.to_int()))
  if least > most { return none }
  Setting.stretch(try Section.from_name(name), Stretch { least, most })
}

test "any settings read back as they were written" (chosen: [Setting]) {
  written = Settings.of(chosen)
  linked = read(write(written))
  expect linked.settings.changes() == written.changes() and not linked.is_damaged
}

test "a setting that can't be read is noticed, and the others are kept" {
  word = each(
    "",
    "wire",
    "wire-299",
    "wire-50001",
    "wire-99999999999999999999",
    "wire-25_35",
    "headbox-500",
    "winder-500",
    "forming-25",
    "forming-20_10",
    "forming--51_0",
    "forming-0_101",
    "forming-0_1_2",
  )
  linked = read("king_roll-2400.{word}.drying--10_-5")
  expect linked.is_damaged
  expect linked.settings.changes()
    == [:size(:king_roll, 2_400), :stretch(:drying, Stretch { least: -10, most: -5 })]
}
