// What the page's address holds, and how that's read and written.
import router
import ./rules/link
import ./rules/notes { Notes }
import ./rules/questions { Question, Reading }
import ./rules/samples
import ./rules/settings { Settings, standard }
import ./rules/settings_link

pub type SampleNumber = Int where 1 <= it <= samples.all.size

// The practice strip that's on the table, with what's set aside of the real strip meanwhile.
pub data Practice { number: SampleNumber, real_notes: Notes, real_typed: Reading? }

pub data Address {
  // These two are about the strip that's on the table, whether it's real or for practice. `typed`
  // is a measurement that has been typed, and not yet used or given up.
  notes: Notes,
  typed: Reading?,
  // This is a question that the person has picked, in place of the one that the key would ask.
  picked: Question?,
  practice: Practice?,
  settings: Settings,
  // This is never written, so it lasts only until the next step.
  has_damaged_setting: Bool,
}

pub fn Address.current() -> Address {
  linked = settings_link.read(field("settings"))
  plain = Address {
    notes: link.read(field("answers")),
    typed: link.read(field("typed")).reading(),
    picked: Question.from_name(field("ask")),
    practice: none,
    settings: linked.settings,
    has_damaged_setting: linked.is_damaged,
  }

  number = SampleNumber.of(field("strip").to_int() else 0) else return plain
  practice = Practice { number, real_notes: link.read(field("aside")), real_typed: plain.typed }
  Address { ..plain, typed: none, practice }
}

fn field(name: Str) -> Text { router.query(name) else "" }

pub fn Address.href(self, saved: Settings) -> Href {
  var fields = List<Text>()
  if not @notes.answers.is_empty() { fields.push("answers={link.write(@notes)}") }

  // A practice strip has its measurement printed on it, so only the real strip's is kept.
  if @without_practice().typed is some(reading) {
    fields.push("typed={link.write(Notes.of([:measured(reading)]))}")
  }

  if @picked is some(question) { fields.push("ask={question.name}") }
  if @practice is some(Practice { number, real_notes, .. }) {
    fields.push("strip={number}")
    if not real_notes.answers.is_empty() { fields.push("aside={link.write(real_notes)}") }
  }

  // A bare address would be reloaded with the saved settings, in place of the standard ones.
  if not @settings.is_standard() or (fields.is_empty() and not saved.is_standard()) {
    fields.push("settings={settings_link.write(@settings)}")
  }

  text = if fields.is_empty() { "/" } else { "/?{fields.join("&")}" }
  Href.on_this_site(text) else panic("the address has only names and numbers")
}

// A practice strip comes from the standard machine, and the person's own settings wait meanwhile.
pub fn Address.settings_in_use(self) -> Settings {
  if @practice is none { @settings } else { standard }
}

// The first practice strip follows the real one, and also the last practice strip.
pub fn Address.with_next_sample(self) -> Address {
  real = @without_practice()
  number = (@practice?.number else 0) % samples.all.size + 1
  practice = Practice { number, real_notes: real.notes, real_typed: real.typed }
  Address { ..self, notes: Notes(), typed: none, picked: none, practice }
}

pub fn Address.without_practice(self) -> Address {
  practice = @practice else return self
  Address {
    ..self,
    notes: practice.real_notes,
    typed: practice.real_typed,
    picked: none,
    practice: none,
  }
}
