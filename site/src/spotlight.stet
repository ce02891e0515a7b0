// The part that the drawing shows at work, marking the sheet.
import ./inquiry
import ./rules/faults { faults_of }
import ./rules/machine { Part }
import ./rules/questions { Question, Sign }

pub data Spotlight { part: Part, rhythm: Sign, is_example: Bool = false }

pub var pointed_at: Part? = none

pub fn point_at(part: Part?) { @pointed_at = part }

pub live current: Spotlight? = if @pointed_at is some(part) {
  aimed_at(part)
} else if inquiry.suspect_parts is [only] {
  aimed_at(only)
} else if inquiry.notes.answers.is_empty() {
  Spotlight { part: :granite_roll, rhythm: :repeats, is_example: true }
} else {
  none
}

// A suspect shows a mark that it's still suspected of, and any other part shows its usual one.
fn aimed_at(part: Part) -> Spotlight? {
  suspected = inquiry.suspects.filter(fault => fault.part == part)
  faults = if suspected.is_empty() { faults_of(part, inquiry.settings) } else { suspected }
  rhythm = Question.rhythm.signs().first_where(sign => faults.any(fault => fault.signs.has(sign)))
  Spotlight { part, rhythm: try rhythm }
}
