// Which question to ask next.
import ./faults { Fault }
import ./notes { Notes }
import ./questions { Answer, Distance, Question, Reading, usual_tolerance_mm }
import ./suspects { fits, is_true_of }

// A fault gives one, two or three answers to a question, and this divides evenly among them.
const shares = 6

// Scattered marks seldom land on a part's size, so they're scored by a distance that fits none.
const stray_distance_mm = 1

// The answers that someone could give if this were the fault. The tape has the usual tolerance, and
// reads either the range's middle or as far outside it as that allows. An unbroken mark has nothing
// to measure.
fn likely_answers(culprit: Fault, question: Question) -> List<Answer> {
  claim every answer: Answer {
    result.has(answer) == (answer.question() == question and is_likely(culprit, answer))
  }

  claim result.is_empty() or shares % result.size == 0

  if question != :spacing {
    return culprit.signs_for(question).map(sign => Answer.saw(sign))
  }

  if culprit.signs.has(:scattered) { return [usual_reading(stray_distance_mm)] }
  range = culprit.spacing() else return []
  [
    usual_reading(range.low_mm - usual_tolerance_mm),
    usual_reading((range.low_mm + range.high_mm) / 2),
    usual_reading(range.high_mm + usual_tolerance_mm),
  ]
}

fn usual_reading(distance_mm: Distance) -> Answer { :measured(Reading { distance_mm }) }

spec fn is_likely(culprit: Fault, answer: Answer) -> Bool {
  match answer {
    :saw(_) => is_true_of(culprit, answer)
    :measured(tape) =>
      tape.gaps == 1 and tape.tolerance_mm == 20 and is_likely_distance(culprit, tape.distance_mm)
    :cant_tell(_) | :clean(_) => false
  }
}

spec fn is_likely_distance(culprit: Fault, distance_mm: Int) -> Bool {
  if culprit.signs.has(:scattered) { return distance_mm == stray_distance_mm }
  range = culprit.spacing() else return false
  distance_mm == range.low_mm - 20
    or (range.low_mm + range.high_mm - 2 * distance_mm) is 0 | 1
    or distance_mm == range.high_mm + 20
}

// Whether the answer is true of one suspect, and would rule out another.
pub spec fn separates(answer: Answer, suspects: [Fault]) -> Bool {
  (any kept in suspects { is_true_of(kept, answer) })
    and any lost in suspects { not is_true_of(lost, answer) }
}

// Whether a true answer to the question could rule a suspect out.
pub spec fn is_worth_asking(question: Question, suspects: [Fault]) -> Bool {
  any answer: Answer {
    answer.question() == question and separates(answer, suspects)
  }
}

// How well a question splits the suspects. Each is taken to be the culprit in turn, and the
// suspects that its answer would rule out are added up. So this is the number that the question
// rules out on average, times `shares * suspects.size`, which keeps it whole.
pub fn split(question: Question, suspects: [Fault]) -> Int {
  claim result >= 0
  claim (result > 0) == is_worth_asking(question, suspects)

  proof likely_answers_decide(question, suspects)
  suspects.sum(culprit => shares_ruled_out(culprit, question, suspects))
}

fn shares_ruled_out(culprit: Fault, question: Question, suspects: [Fault]) -> Int {
  claim result >= 0
  claim (result > 0) == would_rule_out(culprit, question, suspects)

  answers = likely_answers(culprit, question)
  ruled_out = answers.sum(answer => suspects.count(other => not fits(other, answer)))
  prove (ruled_out > 0) == any answer in answers {
    any other in suspects { not fits(other, answer) }
  }

  if answers.is_empty() { 0 } else { ruled_out * shares / answers.size }
}

spec fn would_rule_out(culprit: Fault, question: Question, suspects: [Fault]) -> Bool {
  any answer: Answer {
    answer.question() == question
      and is_likely(culprit, answer)
      and any other in suspects { not is_true_of(other, answer) }
  }
}

proof fn likely_answers_decide(question: Question, suspects: [Fault]) {
  claim is_worth_asking(question, suspects)
    == any culprit in suspects { would_rule_out(culprit, question, suspects) }

  prove every culprit in suspects {
    if culprit.signs.has(:scattered) {
      is_likely(culprit, usual_reading(stray_distance_mm))
    } else if culprit.spacing() is some(range) {
      is_likely(culprit, usual_reading(range.low_mm - 20))
        and is_likely(culprit, usual_reading(range.high_mm + 20))
    }
  }
}

pub fn average_ruled_out(question: Question, suspects: [Fault]) -> F64 {
  if suspects.is_empty() { return 0.0 }
  F64(split(question, suspects)) / F64(shares * suspects.size)
}

// The unanswered question with the best split, or none if no question can rule anything out.
pub fn next_question(suspects: [Fault], notes: Notes) -> Question? {
  claim if result is some(chosen) {
    split(chosen, suspects) > 0 and every answer in notes.answers { answer.question() != chosen }
  }

  claim every other: Question {
    notes.answer_to(other) is not none
      or split(other, suspects) <= match result {
        some(chosen) => split(chosen, suspects)
        none => 0
      }
  }

  // Whatever the scores, it never asks in vain, and never stops while a question is worth asking.
  claim if result is some(chosen) { is_worth_asking(chosen, suspects) }
  claim (result is none) == every other: Question {
    notes.answer_to(other) is not none or not is_worth_asking(other, suspects)
  }

  open = Question.all.filter(question => notes.answer_to(question) is none)
  best = try open.max_by(question => split(question, suspects))
  if split(best, suspects) > 0 { best } else { none }
}
