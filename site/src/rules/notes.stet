// The answers that have been given about one strip, and the parts that have been crossed off.
import ./faults { Fault }
import ./machine { Part }
import ./questions { Answer, Question, Reading, Subject }
import ./suspects

// The answers are in the order that they were given, and no question or part has two.
pub type Notes { pub readonly answers: List<Answer> }
  claim every later in 0..@answers.size {
    every earlier in 0..later { @answers[earlier].subject() != @answers[later].subject() }
  }

pub fn Notes.new() -> Notes { Notes { answers: [] } }

// The notes after giving each of these answers in turn.
pub fn Notes.of(answers: [Answer]) -> Notes {
  claim if repeats_no_subject(answers) { result.answers == answers }

  var notes = Notes()
  for answer in answers { notes = notes.after(answer) }

  notes
}

spec fn repeats_no_subject(answers: [Answer]) -> Bool {
  every later in 0..answers.size {
    every earlier in 0..later { answers[earlier].subject() != answers[later].subject() }
  }
}

pub fn Notes.answer_to(self, question: Question) -> Answer? {
  claim match result {
    some(found) => @answers.has(found) and found.question() == question
    none => every answer in @answers { answer.question() != question }
  }

  @answers.first_where(answer => answer.question() == question)
}

pub fn Notes.reading(self) -> Reading? {
  claim every tape: Reading { (result == tape) == @answers.has(:measured(tape)) }

  if @answer_to(:spacing) is some(:measured(reading)) { reading } else { none }
}

// The notes with this answer, which comes last, in place of any earlier one on its subject.
pub fn Notes.after(take self, answer: Answer) -> Notes {
  claim result.answers == @answers.filter(other => other.subject() != answer.subject()) + [answer]

  var changed = @without(answer.subject())
  changed.answers.push(answer)
  changed
}

// The notes with no answer on this subject.
pub fn Notes.without(take self, subject: Subject) -> Notes {
  claim result.answers == @answers.filter(answer => answer.subject() != subject)

  if @answers.find_where(answer => answer.subject() == subject) is some(at) {
    _ = @answers.remove(at)
  }

  self
}

// "Can't tell" loses no suspect even when it replaces an earlier answer.
pub proof fn changing_to_cant_tell_eliminates_nothing(
  faults: [Fault],
  notes: Notes,
  question: Question,
) {
  claim every fault in suspects.remaining(faults, notes.answers) {
    suspects.remaining(faults, notes.after(:cant_tell(question)).answers).has(fault)
  }
}

// Crossing off a part rules out that part, with all of its faults, and no other.
pub proof fn crossing_off_rules_out_just_that_part(faults: [Fault], notes: Notes, part: Part) {
  spec before = suspects.remaining(faults, notes.answers)
  spec left = suspects.remaining(faults, notes.after(:clean(part)).answers)
  claim every fault: Fault {
    left.has(fault) == (before.has(fault) and fault.part != part)
  }
}

// Whether `made` is `never_made` with this part crossed off.
spec fn differ_by_crossing_off(made: Notes, never_made: Notes, part: Part) -> Bool {
  not never_made.answers.has(:clean(part)) and every answer: Answer {
    made.answers.has(answer) == (answer == :clean(part) or never_made.answers.has(answer))
  }
}

// A crossing-off makes that one difference, and each later step keeps it until it's withdrawn. So
// the next shift is never sent back to the part because some other answer has changed.
pub proof fn a_crossing_off_outlasts_other_steps(
  made: Notes,
  never_made: Notes,
  part: Part,
  answer: Answer,
  subject: Subject,
) {
  require answer != :clean(part) and subject != :part(part)

  claim if not never_made.answers.has(:clean(part)) {
    differ_by_crossing_off(never_made.after(:clean(part)), never_made, part)
  }

  claim if differ_by_crossing_off(made, never_made, part) {
    differ_by_crossing_off(made.after(answer), never_made.after(answer), part)
      and differ_by_crossing_off(made.without(subject), never_made.without(subject), part)
  }
}

// So however much later it's withdrawn, the suspects are the same as if it had never been made.
pub proof fn a_withdrawn_crossing_off_leaves_no_trace(
  faults: [Fault],
  made: Notes,
  never_made: Notes,
  part: Part,
) {
  require differ_by_crossing_off(made, never_made, part)

  spec left = suspects.remaining(faults, made.without(:part(part)).answers)
  claim every fault: Fault {
    left.has(fault) == suspects.remaining(faults, never_made.answers).has(fault)
  }
}

test "a second answer to a question replaces the first" {
  notes = Notes().after(:saw(:hole)).after(:saw(:top)).after(:saw(:dent))
  expect notes.answers == [:saw(:top), :saw(:dent)]
  expect notes.answer_to(:shape) == Answer.saw(:dent)
  expect notes.answer_to(:light) is none
}

test "withdrawing an answer leaves the others in order" {
  var notes = Notes().after(:saw(:hole)).after(:saw(:top)).after(:cant_tell(:light))
  notes = notes.without(:question(:shape))
  notes = notes.without(:question(:shape))
  expect notes.answers == [:saw(:top), :cant_tell(:light)]
}

test "each part is crossed off once, and is withdrawn alone" {
  var notes = Notes.of([:clean(:wire), :saw(:hole), :clean(:headbox), :clean(:wire), :saw(:dent)])
  expect notes.answers == [:clean(:headbox), :clean(:wire), :saw(:dent)]
  notes = notes.without(:part(:wire))
  expect notes.answers == [:clean(:headbox), :saw(:dent)]
}
