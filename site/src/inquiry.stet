// The state of the inquiry. All of it is in the address, so that Back undoes a step, a reload loses
// nothing, and a link can be handed to the next shift.
import router
import storage
import ./rules/choosing
import ./rules/faults { Fault, faults_of, faults_under }
import ./rules/link
import ./rules/machine { Part }
import ./rules/notes { Notes }
import ./rules/questions { Answer, Question, Reading, Subject }
import ./rules/recheck
import ./rules/samples
import ./rules/settings { Settings, standard }
import ./rules/settings_link
import ./rules/suspects { dismissal, parts_of, remaining }
import ./words

pub type SampleNumber = Int where 1 <= it <= samples.all.size

pub live sample_number = SampleNumber.of(router.query("strip")?.to_int() else 0)
pub live notes = link.read(router.query("answers") else "")

pub live linked = settings_link.read(router.query("settings") else "")

// These are the settings that the answers are judged by. A practice strip comes from the standard
// machine, and the person's own settings wait in the address meanwhile.
pub live machine: Settings = if @sample_number is none { @linked.settings } else { standard }

// The settings that were last saved in this browser, written as they are in a link.
live last_saved = storage.slot<Text>("settings", "")
live remembered = settings_link.read(@last_saved.value).settings

// During practice, this goes by the settings that are waiting.
pub live sets_aside_remembered = @linked.settings.sets_aside(@remembered)

// The bare address takes them on as it opens. From then on only the address counts, so a save in
// another tab doesn't change this one's case.
task open_with_remembered_settings {
  if not router.url.has('?') and not @remembered.is_standard() {
    router.replace(address_for(Notes(), none, none, none, @remembered))
  }
}

// The real strip's answers wait here while a practice strip is on the table.
live set_aside = link.read(router.query("aside") else "")

// A measurement of the real strip that has been typed, and not yet used or given up. A practice
// strip has its own printed on it, so that isn't kept.
pub live typed = link.read(router.query("typed") else "").reading()

// This is what the form for the spacing is filled with.
pub live latest_reading: Reading? = if @sample_number is none and @typed is not none {
  @typed
} else {
  @notes.reading()
}

// This is a question that the person has picked, in place of the one that the key would ask.
pub live picked_question = Question.from_name(router.query("ask") else "")

pub live all_faults = faults_under(@machine)
pub live suspects = remaining(@all_faults, @notes.answers)
pub live suspect_parts = parts_of(@suspects)
pub live open_question: Question? = @picked_question else choosing.next_question(@suspects, @notes)

// These are the answers to recheck, and there are none while anything fits.
pub live doubts: List<List<Answer>> = if @suspects.is_empty() {
  recheck.doubts(@all_faults, @notes.answers)
} else {
  []
}

// The suspects that there would be with this answer, in place of any other to its question.
pub fn suspects_after(answer: Answer) -> List<Fault> {
  remaining(@all_faults, @notes.after(answer).answers)
}

// Why the part has been ruled out, or none while it's a suspect.
pub fn reason_against(part: Part) -> Text? {
  found = try dismissal(faults_of(part, @machine), @notes.answers)
  words.reason(found.last_faults, found.answer, @machine)
}

pub fn give(answer: Answer) { settle(answer.subject(), @notes.after(answer)) }

pub fn keep_typed(reading: Reading?) {
  if @sample_number is none {
    router.replace(address_for(@notes, reading, @picked_question, none, @linked.settings))
  }
}

pub fn pick(question: Question) { move(@notes, @typed, question, @sample_number) }

// If the key is asking that question anyway, it stays open, with whatever has been typed.
pub fn leave(question: Question) {
  if choosing.next_question(@suspects, @notes) == question {
    move(@notes, @typed, none, @sample_number)
  } else {
    settle(:question(question), @notes)
  }
}

pub fn withdraw(subject: Subject) { settle(subject, @notes.without(subject)) }

pub fn withdraw_last() {
  if @notes.answers.last() is some(answer) { withdraw(answer.subject()) }
}

pub fn start_over() { settle(:question(:spacing), Notes()) }

pub fn next_sample() {
  move(Notes(), @typed, none, (@sample_number else 0) % samples.all.size + 1)
}

pub fn stop_practicing() { move(@set_aside, @typed, none, none) }

pub fn save_settings(chosen: Settings) {
  @last_saved.set(settings_link.write(chosen))
  judge_by(chosen)
}

pub fn use_remembered_settings() { judge_by(@remembered) }

fn judge_by(chosen: Settings) {
  router.step(address_for(@notes, @typed, @picked_question, @sample_number, chosen))
  turn_to("stage")
}

// Moves on from a question. If that's the real strip's spacing, what was typed for it goes.
// Settling a part interrupts no question, so one that was picked stays open.
fn settle(subject: Subject, next: Notes) {
  is_typed_done = subject == :question(:spacing) and @sample_number is none
  ask = if subject is :part(_) { @picked_question } else { none }
  move(next, if is_typed_done { none } else { @typed }, ask, @sample_number)
}

fn move(next: Notes, unused: Reading?, ask: Question?, strip: SampleNumber?) {
  is_new_strip = strip is not none and strip != @sample_number
  router.step(address_for(next, unused, ask, strip, @linked.settings))
  turn_to(if is_new_strip { "practice" } else { "stage" })
}

// The control that was pressed may be about to go, so the focus moves to what comes next.
fn turn_to(next_id: Str) {
  Window.focus(next_id)
  Window.scroll_into_view(next_id)
}

fn address_for(
  next: Notes,
  unused: Reading?,
  ask: Question?,
  strip: SampleNumber?,
  own: Settings,
) -> Href {
  var fields = List<Text>()
  if not next.answers.is_empty() { fields.push("answers={link.write(next)}") }
  if unused is some(reading) {
    fields.push("typed={link.write(Notes.of([:measured(reading)]))}")
  }

  if ask is some(question) { fields.push("ask={question.name}") }
  if strip is some(number) {
    fields.push("strip={number}")
    real = if @sample_number is none { @notes } else { @set_aside }
    if not real.answers.is_empty() { fields.push("aside={link.write(real)}") }
  }

  // A bare address would be reloaded with the remembered settings, in place of the standard ones.
  if not own.is_standard() or (fields.is_empty() and not @remembered.is_standard()) {
    fields.push("settings={settings_link.write(own)}")
  }

  address = if fields.is_empty() { "/" } else { "/?{fields.join("&")}" }
  Href.on_this_site(address) else panic("the address has only names and numbers")
}
