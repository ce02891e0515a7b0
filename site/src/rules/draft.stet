// Settings as they're typed, before they're saved.
import math
import ./machine { Part, Section }
import ./settings {
  OnePlace, Setting, Settings, Stretch, Tenths, Turn, max_tenths, max_turn_mm, min_tenths,
  min_turn_mm, percent,
}

// A comma parts the thousands if it stands where they do, and is otherwise a decimal mark. A figure
// that begins with 0 has no thousands. So neither "0,5" nor "0,005" is read as 5.
fn read_figure(typed: Str) -> OnePlace? {
  text = typed.trim()
  plain = text.replace(",", "")
  unsigned = text.strip_prefix("-") else text.strip_prefix("+") else text
  parts_thousands = plain.with_commas() == text and not unsigned.starts_with("0")
  OnePlace.read(if parts_thousands { plain } else { text.replace(",", ".") })
}

pub fn read_tenths(typed: Str) -> Tenths? { Tenths.of((try read_figure(typed)).units) }

// A part's size or its diameter, whichever was typed last. The other is worked out from it.
pub data SizeEntry { key part: Part, typed: Text, is_diameter: Bool = false }

pub fn SizeEntry.size_mm(self) -> Turn? {
  figure = try read_figure(@typed)
  if @is_diameter { return Turn.of(try (F64(figure) * math.pi).round().to_int()) }
  if figure.units % 10 == 0 { Turn.of(figure.units / 10) } else { none }
}

pub fn SizeEntry.size_text(self) -> Text {
  if @is_diameter { @size_mm().map(mm => "{mm}") else "" } else { @typed }
}

pub fn SizeEntry.diameter_text(self) -> Text {
  if @is_diameter {
    @typed
  } else {
    @size_mm().map(mm => (F64(mm) / math.pi).to_fixed(1)) else ""
  }
}

// What to tell someone whose figure makes no size.
pub fn SizeEntry.problem(self) -> Text {
  if @is_diameter {
    "Enter from {diameter_limits}, to a tenth. That makes {size_limits} mm round."
  } else {
    "Enter whole millimeters, from {size_limits}."
  }
}

const size_limits = "{min_turn_mm.with_commas()} to {max_turn_mm.with_commas()}"

// A diameter's size is rounded, so it can be up to half a millimeter past either limit.
const diameter_limits = {
  least = ((F64(min_turn_mm) - 0.5) / math.pi * 10.0).ceil() / 10.0
  most = ((F64(max_turn_mm) + 0.5) / math.pi * 10.0).floor() / 10.0
  "{least.to_fixed(1).with_commas()} to {most.to_fixed(1).with_commas()}"
}

pub data StretchEntry { key section: Section, least: Text, most: Text }

pub fn StretchEntry.of(section: Section, stretch: Stretch) -> StretchEntry {
  StretchEntry { section, least: "{percent(stretch.least)}", most: "{percent(stretch.most)}" }
}

pub fn StretchEntry.stretch(self) -> Stretch? {
  (least, most) = (try read_tenths(@least), try read_tenths(@most))
  if least <= most { Stretch { least, most } } else { none }
}

pub const tenths_problem = "Enter from {percent(min_tenths)} to {percent(max_tenths)}, in tenths."

pub data Draft { sizes: List<SizeEntry>, stretches: List<StretchEntry> }

pub fn Draft.of(settings: Settings) -> Draft {
  Draft {
    sizes: Part.all.filter_map(part => SizeEntry { part, typed: "{try settings.size_mm(part)}" }),
    stretches: Section.all.map(section => StretchEntry.of(section, settings.stretch(section))),
  }
}

// One bad figure is enough for there to be nothing to save.
pub fn Draft.settings(self) -> Settings? {
  claim (result is none)
    == ((any entry in @sizes { entry.size_mm() is none })
      or any entry in @stretches { entry.stretch() is none })

  var chosen = List<Setting>()
  for entry in @sizes { chosen.push(:size(entry.part, try entry.size_mm())) }
  for entry in @stretches { chosen.push(:stretch(entry.section, try entry.stretch())) }

  Settings.of(chosen)
}
