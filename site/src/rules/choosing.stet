// Which question to ask next.
import ./faults { Fault }
import ./notes { Notes }
import ./questions { Answer, Distance, Question, Reading, usual_tolerance_mm }
import ./settings { Range }
import ./suspects { fits, is_true_of }

// A fault gives one, two or three answers to a question, and this divides evenly among them.
const shares = 6

// Scattered marks seldom land on a part's size, so they're scored by a distance that fits none.
const stray_distance_mm = 1

// The answers that someone could give if this were the fault. The tape has the usual tolerance, and
// reads either the range's middle or as far outside it as that allows. An unbroken mark has nothing
// to measure.
fn likely_answers(culprit: Fault, question: Question) -> List<Answer> {
  claim every answer: Answer {
    result.has(answer) == (answer.question() == question and is_likely(culprit, answer))
  }

  claim result.is_empty() or shares % result.size == 0

  if question != :spacing {
    return culprit.signs_for(question).map(sign => Answer.saw(sign))
  }

  if culprit.signs.has(:scattered) { return [usual_reading(stray_distance_mm)] }
  range = culprit.spacing() else return []
  [
    usual_reading(range.low_mm - usual_tolerance_mm),
    usual_reading((range.low_mm + range.high_mm) / 2),
    usual_reading(range.high_mm + usual_tolerance_mm),
  ]
}

fn usual_reading(distance_mm: Distance) -> Answer { :measured(Reading { distance_mm }) }

spec fn is_likely(culprit: Fault, answer: Answer) -> Bool {
  match answer {
    :saw(_) => is_true_of(culprit, answer)
    :measured(tape) =>
      tape.gaps == 1 and tape.tolerance_mm == 20 and is_likely_distance(culprit, tape.distance_mm)
    :cant_tell(_) | :clean(_) => false
  }
}

spec fn is_likely_distance(culprit: Fault, distance_mm: Int) -> Bool {
  if culprit.signs.has(:scattered) { return distance_mm == stray_distance_mm }
  range = culprit.spacing() else return false
  distance_mm == range.low_mm - 20
    or (range.low_mm + range.high_mm - 2 * distance_mm) is 0 | 1
    or distance_mm == range.high_mm + 20
}

// Whether the answer is true of one suspect, and would rule out another.
pub spec fn separates(answer: Answer, suspects: [Fault]) -> Bool {
  (any kept in suspects { is_true_of(kept, answer) })
    and any lost in suspects { not is_true_of(lost, answer) }
}

// Whether a true answer to the question could rule a suspect out.
pub spec fn is_worth_asking(question: Question, suspects: [Fault]) -> Bool {
  any answer: Answer {
    answer.question() == question and separates(answer, suspects)
  }
}

// How well a question splits the suspects. Each is taken to be the culprit in turn, and the
// suspects that its answer would rule out are added up. So this is the number that the question
// rules out on average, times `shares * suspects.size`, which keeps it whole.
fn split(question: Question, suspects: [Fault]) -> Int {
  claim result >= 0
  claim (result > 0) == is_worth_asking(question, suspects)

  proof likely_answers_decide(question, suspects)
  suspects.sum(culprit => shares_ruled_out(culprit, question, suspects))
}

fn shares_ruled_out(culprit: Fault, question: Question, suspects: [Fault]) -> Int {
  claim result >= 0
  claim (result > 0) == would_rule_out(culprit, question, suspects)

  answers = likely_answers(culprit, question)
  ruled_out = answers.sum(answer => suspects.count(other => not fits(other, answer)))
  prove (ruled_out > 0) == any answer in answers {
    any other in suspects { not fits(other, answer) }
  }

  if answers.is_empty() { 0 } else { ruled_out * shares / answers.size }
}

spec fn would_rule_out(culprit: Fault, question: Question, suspects: [Fault]) -> Bool {
  any answer: Answer {
    answer.question() == question
      and is_likely(culprit, answer)
      and any other in suspects { not is_true_of(other, answer) }
  }
}

proof fn likely_answers_decide(question: Question, suspects: [Fault]) {
  claim is_worth_asking(question, suspects)
    == any culprit in suspects { would_rule_out(culprit, question, suspects) }

  prove every culprit in suspects {
    if culprit.signs.has(:scattered) {
      is_likely(culprit, usual_reading(stray_distance_mm))
    } else if culprit.spacing() is some(range) {
      is_likely(culprit, usual_reading(range.low_mm - 20))
        and is_likely(culprit, usual_reading(range.high_mm + 20))
    }
  }
}

pub fn average_ruled_out(question: Question, suspects: [Fault]) -> F64 {
  if suspects.is_empty() { return 0.0 }
  F64(split(question, suspects)) / F64(shares * suspects.size)
}

// The unanswered question with the best split, or none if no question can rule anything out.
pub fn next_question(suspects: [Fault], notes: Notes) -> Question? {
  claim if result is some(chosen) {
    split(chosen, suspects) > 0 and every answer in notes.answers { answer.question() != chosen }
  }

  claim every other: Question {
    notes.answer_to(other) is not none
      or split(other, suspects) <= match result {
        some(chosen) => split(chosen, suspects)
        none => 0
      }
  }

  // Whatever the scores, it never asks in vain, and never stops while a question is worth asking.
  claim if result is some(chosen) { is_worth_asking(chosen, suspects) }
  claim (result is none) == every other: Question {
    notes.answer_to(other) is not none or not is_worth_asking(other, suspects)
  }

  open = Question.all.filter(question => notes.answer_to(question) is none)
  best = try open.max_by(question => split(question, suspects))
  if split(best, suspects) > 0 { best } else { none }
}

// When the key has stopped at a tie, these are the questions that could still break it: those that
// got "can't tell", and the spacing if a closer measurement could tell the ranges apart.
pub fn tiebreakers(suspects: [Fault], notes: Notes) -> List<Question> {
  claim every question: Question {
    result.has(question)
      == (is_worth_asking(question, suspects)
        and if question == :spacing {
          not needs_narrower_stretch(suspects, notes)
        } else {
          notes.answers.has(:cant_tell(question))
        })
  }

  tape_could_help = not needs_narrower_stretch(suspects, notes)
  Question.all.filter(question => {
    can_sharpen = if question == :spacing {
      tape_could_help
    } else {
      notes.answers.has(:cant_tell(question))
    }

    can_sharpen and split(question, suspects) > 0
  })
}

// Whether the suspects' ranges differ, but each holds the measurement with all of its tolerance.
pub fn needs_narrower_stretch(suspects: [Fault], notes: Notes) -> Bool {
  claim result
    == (is_worth_asking(:spacing, suspects)
      and notes.reading() is some(tape)
      and every suspect in suspects {
        suspect.spacing() is some(range)
          and range.low_mm * tape.gaps <= tape.distance_mm - tape.tolerance_mm
          and tape.distance_mm + tape.tolerance_mm <= range.high_mm * tape.gaps
      })

  reading = notes.reading() else return false
  split(:spacing, suspects) > 0
    and suspects.all(suspect => suspect.spacing() is some(range) and reading.lies_inside(range))
}

// The harm to avoid is "A better tape can't help" when it could. Two true readings have some
// spacing in common, whatever their gaps and tolerances, and no such reading clears a suspect.
pub proof fn no_better_tape_could_help(
  suspects: [Fault],
  notes: Notes,
  first: Reading,
  better: Reading,
  suspect: Fault,
) {
  require needs_narrower_stretch(suspects, notes) and notes.reading() == first
  require starts_by_the_end_of(first, better) and starts_by_the_end_of(better, first)
  require suspects.has(suspect)
  claim fits(suspect, :measured(better))

  if suspect.spacing() is some(range) { meets_the_range_too(range, first, better) }
}

proof fn meets_the_range_too(range: Range, first: Reading, better: Reading) {
  require first.lies_inside(range)
  require starts_by_the_end_of(first, better) and starts_by_the_end_of(better, first)
  claim range.low_mm * better.gaps <= better.distance_mm + better.tolerance_mm
  claim better.distance_mm - better.tolerance_mm <= range.high_mm * better.gaps
}

// Whether the least spacing that one reading allows is at most the greatest that the other does.
spec fn starts_by_the_end_of(one: Reading, other: Reading) -> Bool {
  (one.distance_mm - one.tolerance_mm) * other.gaps
    <= (other.distance_mm + other.tolerance_mm) * one.gaps
}

// The harm to avoid is "No other question separates them" when one does. Once the key has stopped,
// take any answer at all that would separate the suspects, such as a reading to the millimeter. Its
// question is offered, unless a sign has already been given for it, or it's the spacing and the
// page offers to narrow the stretch instead.
pub proof fn no_way_to_break_a_tie_is_hidden(suspects: [Fault], notes: Notes, answer: Answer) {
  require every suspect in suspects {
    every given in notes.answers { fits(suspect, given) }
  }

  require next_question(suspects, notes) is none and separates(answer, suspects)
  claim if answer.question() is some(question) {
    tiebreakers(suspects, notes).has(question)
      or notes.answer_to(question) is some(:saw(_))
      or (question == :spacing and needs_narrower_stretch(suspects, notes))
  }
}

// Nor is anyone sent back to the strip for nothing.
pub proof fn every_tiebreaker_can_help(suspects: [Fault], notes: Notes, question: Question) {
  require tiebreakers(suspects, notes).has(question)
  claim any answer: Answer {
    answer.question() == question and separates(answer, suspects)
  }
}

// When one part is left, these are the questions that would make it surer: those that haven't been
// asked, and those that got "can't tell" and could separate its faults.
pub fn confirmations(suspects: [Fault], notes: Notes) -> List<Question> {
  claim every question: Question {
    result.has(question)
      == if notes.answer_to(question) is none {
        question != :spacing or any fault in suspects { fault.spacing() is not none }
      } else {
        notes.answers.has(:cant_tell(question)) and is_worth_asking(question, suspects)
      }
  }

  can_measure = suspects.any(fault => fault.spacing() is not none)
  Question.all.filter(question => match notes.answer_to(question) {
    none => question != :spacing or can_measure
    some(:cant_tell(_)) => split(question, suspects) > 0
    else => false
  })
}
