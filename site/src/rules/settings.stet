// The machine as it runs today: the sizes of its parts, and how far the sheet stretches.
import ./machine { Part, Section }

pub const min_turn_mm = 300
pub const max_turn_mm = 50_000
pub type Turn = Int where min_turn_mm <= it <= max_turn_mm

// A stretch is counted in tenths of a percent, so 25 is 2.5%.
pub const min_tenths = -50
pub const max_tenths = 100
pub type Tenths = Int where min_tenths <= it <= max_tenths

pub type OnePlace = Decimal(1)

pub fn percent(tenths: Tenths) -> OnePlace { OnePlace.units(tenths) }

// How far the sheet stretches between a section and the finished paper.
pub data Stretch { least: Tenths = 0, most: Tenths = 0 } where least <= most

// These ends are the smallest part's at the least stretch, and the largest's at the most.
pub type Spacing = Int where 285 <= it <= 55_000

// How far apart a part's marks can be in the finished paper. It includes both ends.
pub data Range { low_mm: Spacing, high_mm: Spacing } where low_mm <= high_mm

pub fn stretched(size_mm: Turn, stretch: Stretch) -> Range {
  claim 0 <= size_mm * (1_000 + stretch.least) - 1_000 * result.low_mm < 1_000
  claim 0 <= 1_000 * result.high_mm - size_mm * (1_000 + stretch.most) < 1_000

  Range {
    low_mm: (size_mm * (1_000 + stretch.least)).floor_div(1_000),
    high_mm: (size_mm * (1_000 + stretch.most)).ceil_div(1_000),
  }
}

pub type Setting = size(Part, Turn) | stretch(Section, Stretch)

// Whatever hasn't been set is standard.
pub type Settings { sizes: Map<Part, Turn> = Map(), stretches: Map<Section, Stretch> = Map() }

pub const standard = Settings {}

// Of two settings for one part or section, the later stands.
pub fn Settings.of(chosen: [Setting]) -> Settings {
  claim every part: Part {
    match result.sizes.get(part) {
      some(size_mm) => chosen.has(:size(part, size_mm))
      none => every setting in chosen { not (setting is :size(other, _) and other == part) }
    }
  }

  claim every section: Section {
    match result.stretches.get(section) {
      some(stretch) => chosen.has(:stretch(section, stretch))
      none => every setting in chosen { not (setting is :stretch(other, _) and other == section) }
    }
  }

  var settings = Settings {}
  for setting in chosen {
    match setting {
      :size(part, size_mm) => settings.sizes[part] = size_mm
      :stretch(section, stretch) => settings.stretches[section] = stretch
    }
  }

  settings
}

// It's none for a part that doesn't turn.
pub fn Settings.size_mm(self, part: Part) -> Turn? {
  claim (result is none) == (part.turn_mm is none)

  standard_mm = try part.turn_mm
  @sizes.get(part) else standard_mm
}

pub fn Settings.longest_felt_mm(self) -> Turn {
  felts = Part.all.filter(part => part.is_felt())
  felts.filter_map(felt => @size_mm(felt)).max() else panic("the machine has felts")
}

pub fn Settings.stretch(self, section: Section) -> Stretch {
  @stretches.get(section) else Stretch {}
}

pub fn Settings.range(self, part: Part) -> Range? {
  claim result == @size_mm(part).map(size_mm => stretched(size_mm, @stretch(part.section)))

  stretched(try @size_mm(part), @stretch(part.section))
}

// The settings that differ from the standard machine's.
pub fn Settings.changes(self) -> List<Setting> {
  claim every setting: Setting {
    result.has(setting) == match setting {
      :size(part, size_mm) => @size_mm(part) == size_mm and standard.size_mm(part) != size_mm
      :stretch(section, stretch) => @stretch(section) == stretch and stretch != Stretch {}
    }
  }

  @size_changes() + @stretch_changes()
}

fn Settings.size_changes(self) -> List<Setting> {
  claim every setting: Setting {
    result.has(setting)
      == (setting is :size(part, size_mm)
        and @size_mm(part) == size_mm
        and standard.size_mm(part) != size_mm)
  }

  resized = Part.all.filter(part => @size_mm(part) != standard.size_mm(part))
  prove every part: Part {
    resized.has(part) == (@size_mm(part) != standard.size_mm(part))
  }

  resized.filter_map(part => Setting.size(part, try @size_mm(part)))
}

fn Settings.stretch_changes(self) -> List<Setting> {
  claim every setting: Setting {
    result.has(setting)
      == (setting is :stretch(section, stretch)
        and @stretch(section) == stretch
        and stretch != Stretch {})
  }

  stretching = Section.all.filter(section => @stretch(section) != Stretch {})
  prove every section: Section { stretching.has(section) == (@stretch(section) != Stretch {}) }
  stretching.map(section => Setting.stretch(section, @stretch(section)))
}

pub fn Settings.is_standard(self) -> Bool { @changes().is_empty() }

// Whether these settings would be used in place of different saved ones that aren't standard.
pub fn Settings.overrides(self, saved: Settings) -> Bool {
  // If it says no, then every part is judged just as the saved settings would judge it.
  claim result or saved.is_standard() or every part: Part { @range(part) == saved.range(part) }

  not saved.is_standard()
    and (Part.all.any(part => @size_mm(part) != saved.size_mm(part))
      or Section.all.any(section => @stretch(section) != saved.stretch(section)))
}

// On the standard machine, a part's range is just its size.
pub proof fn standard_ranges_are_sizes(part: Part) {
  claim match standard.range(part) {
    some(range) => part.turn_mm is some(mm) and range.low_mm == mm and range.high_mm == mm
    none => part.turn_mm is none
  }
}

// A setting takes effect, unless another was given for the same part or section.
pub proof fn a_setting_takes_effect(chosen: [Setting], setting: Setting) {
  require chosen.has(setting)

  spec made = Settings.of(chosen)
  claim match setting {
    :size(part, _) => if made.size_mm(part) is some(size_mm) { chosen.has(:size(part, size_mm)) }
    :stretch(section, _) => chosen.has(:stretch(section, made.stretch(section)))
  }
}

// A link needs to hold only the changes.
pub proof fn changes_are_enough(settings: Settings) {
  spec rebuilt = Settings.of(settings.changes())
  claim every part: Part { rebuilt.size_mm(part) == settings.size_mm(part) }
  claim every section: Section { rebuilt.stretch(section) == settings.stretch(section) }

  prove every part: Part {
    if settings.size_mm(part) is some(size_mm) {
      settings.changes().has(:size(part, size_mm)) or standard.size_mm(part) == size_mm
    }
  }

  prove every section: Section {
    settings.changes().has(:stretch(section, settings.stretch(section)))
      or settings.stretch(section) == Stretch {}
  }
}
