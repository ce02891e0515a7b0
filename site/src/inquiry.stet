// The state of the inquiry, and the steps that change it. The address holds it, so that Back undoes
// a step, a reload loses nothing, and a link can be handed to the next shift. Only the saved
// settings are kept elsewhere, in the browser.
import router
import ./address { Address }
import ./rules/choosing
import ./rules/faults { Fault, faults_of, faults_under }
import ./rules/machine { Part }
import ./rules/notes { Notes }
import ./rules/questions { Answer, Question, Reading, Subject }
import ./rules/recheck
import ./rules/settings { Settings }
import ./rules/suspects { dismissal, parts_of, remaining }
import ./saved_settings
import ./words

pub live address = Address.current()
pub live notes = @address.notes
pub live typed = @address.typed
pub live picked_question = @address.picked
pub live sample_number = @address.practice?.number

// These are the settings that the answers are judged by.
pub live settings = @address.settings_in_use()

// This is what the form for the spacing is filled with.
pub live latest_reading: Reading? = @typed else @notes.reading()

// During practice, this goes by the settings that are waiting.
pub live overrides_saved_settings = @address.settings.overrides(saved_settings.current)

// The bare address takes on the saved settings as it opens. From then on only the address counts,
// so a save in another tab doesn't change this one's case.
task open_with_saved_settings {
  if not router.url.has('?') and not saved_settings.current.is_standard() {
    rewrite(Address { ..@address, settings: saved_settings.current })
  }
}

pub live all_faults = faults_under(@settings)
pub live suspects = remaining(@all_faults, @notes.answers)
pub live suspect_parts = parts_of(@suspects)
pub live open_question: Question? = @picked_question else choosing.next_question(@suspects, @notes)

// These are the answers to recheck, and there are none while anything fits.
pub live rechecks: List<List<Answer>> = if @suspects.is_empty() {
  recheck.rechecks(@all_faults, @notes.answers)
} else {
  []
}

// The suspects that there would be with this answer, in place of any other to its question.
pub fn suspects_after(answer: Answer) -> List<Fault> {
  remaining(@all_faults, @notes.after(answer).answers)
}

// Why the part has been ruled out, or none while it's a suspect.
pub fn reason_against(part: Part) -> Text? {
  found = try dismissal(faults_of(part, @settings), @notes.answers)
  words.reason(found.last_faults, found.answer, @settings)
}

pub fn give(answer: Answer) { settle(answer.subject(), @notes.after(answer)) }

pub fn withdraw(subject: Subject) { settle(subject, @notes.without(subject)) }

pub fn withdraw_last() {
  if @notes.answers.last() is some(answer) { withdraw(answer.subject()) }
}

// Moves on from a question, and if that's the spacing, what was typed for it goes. Settling a part
// interrupts no question, so one that was picked stays open.
fn settle(subject: Subject, notes: Notes) {
  step_to(match subject {
    :question(:spacing) => Address { ..@address, notes, picked: none, typed: none }
    :question(_) => Address { ..@address, notes, picked: none }
    :part(_) => Address { ..@address, notes }
  })
}

pub fn pick(question: Question) { step_to(Address { ..@address, picked: question }) }

// If the key is asking that question anyway, it stays open, with whatever has been typed.
pub fn leave(question: Question) {
  if choosing.next_question(@suspects, @notes) == question {
    step_to(Address { ..@address, picked: none })
  } else {
    settle(:question(question), @notes)
  }
}

pub fn start_over() {
  step_to(Address { ..@address, notes: Notes(), picked: none, typed: none })
}

// What's typed for a practice strip isn't kept, so that leaves the address alone.
pub fn keep_typed(typed: Reading?) {
  if @address.practice is none { rewrite(Address { ..@address, typed }) }
}

pub fn next_sample() { step_to(@address.with_next_sample(), focus_id: "practice") }

pub fn stop_practicing() { step_to(@address.without_practice()) }

pub fn save_settings(chosen: Settings) {
  saved_settings.save(chosen)
  step_to(Address { ..@address, settings: chosen })
}

pub fn use_saved_settings() {
  step_to(Address { ..@address, settings: saved_settings.current })
}

// Back undoes this. The control that was pressed may be about to go, so the focus moves to what
// comes next.
fn step_to(next: Address, focus_id: Str = "stage") {
  router.step(next.href(saved_settings.current))
  Window.focus(focus_id)
  Window.scroll_into_view(focus_id)
}

// This makes no step for Back to undo.
fn rewrite(next: Address) { router.replace(next.href(saved_settings.current)) }
