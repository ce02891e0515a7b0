// The state of the inquiry. All of it is in the address, so that Back undoes a step, a reload loses
// nothing, and a link can be handed to the next shift.
import router
import ./rules/choosing
import ./rules/faults { Fault, faults_of, known_faults }
import ./rules/link
import ./rules/machine { Part }
import ./rules/notes { Notes }
import ./rules/questions { Answer, Question }
import ./rules/suspects { dismissal, parts_of, remaining }
import ./words

pub live notes = link.read(router.query("answers") else "")
pub live suspects = remaining(known_faults, @notes.answers)
pub live suspect_parts = parts_of(@suspects)
pub live best_question = choosing.next_question(@suspects, @notes)

// The suspects that there would be if this question hadn't been answered.
pub fn suspects_but_for(question: Question) -> List<Fault> {
  remaining(known_faults, @notes.after(:cant_tell(question)).answers)
}

// Why the part has been ruled out, or none while it's a suspect.
pub fn reason_against(part: Part) -> Text? {
  found = try dismissal(faults_of(part), @notes.answers)
  words.reason(found.last_faults, found.answer)
}

pub fn give(answer: Answer) { go_to(@notes.after(answer)) }

fn go_to(next: Notes) {
  router.step("?answers={link.write(next)}")

  // The control that was pressed is about to go, so the focus moves to what takes its place.
  Window.focus("stage")
}
