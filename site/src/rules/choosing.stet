// Which question to ask next.
import ./faults { Fault }
import ./notes { Notes }
import ./questions { Answer, Distance, Question, Reading }
import ./suspects { fits }

// A fault gives one, two or three answers to a question, and this divides evenly among them.
const shares = 6

// The answers that someone could give if this were the fault. The tape is taken to be right, and
// to have the usual tolerance. There's nothing to measure if the marks don't repeat.
fn likely_answers(culprit: Fault, question: Question) -> List<Answer> {
  if question != :spacing {
    return culprit.signs_for(question).map(sign => Answer.saw(sign))
  }

  spacing_mm = culprit.spacing_mm() else return []
  distance_mm = Distance.of(spacing_mm) else return []
  [:measured(Reading { distance_mm })]
}

// How well a question splits the suspects. Each is taken to be the culprit in turn, and the
// suspects that its answer would rule out are added up. So this is the number that the question
// rules out on average, times `shares * suspects.size`, which keeps it whole.
fn split(question: Question, suspects: [Fault]) -> Int {
  suspects.sum(culprit => {
    answers = likely_answers(culprit, question)
    ruled_out = answers.sum(answer => suspects.count(other => not fits(other, answer)))
    if answers.is_empty() { 0 } else { ruled_out * shares / answers.size }
  })
}

pub fn average_ruled_out(question: Question, suspects: [Fault]) -> F64 {
  if suspects.is_empty() { return 0.0 }
  F64(split(question, suspects)) / F64(shares * suspects.size)
}

// The unanswered question with the best split, or none if no question can rule anything out.
pub fn next_question(suspects: [Fault], notes: Notes) -> Question? {
  claim if result is some(chosen) {
    split(chosen, suspects) > 0 and every answer in notes.answers { answer.question() != chosen }
  }

  claim every other: Question {
    notes.answer_to(other) is not none
      or split(other, suspects) <= match result {
        some(chosen) => split(chosen, suspects)
        none => 0
      }
  }

  open = Question.all.filter(question => notes.answer_to(question) is none)
  best = try open.max_by(question => split(question, suspects))
  if split(best, suspects) > 0 { best } else { none }
}

// When the key has stopped at a tie, these are the questions that could still break it: those that
// got "can't tell", and the spacing if a closer measurement could tell the sizes apart.
pub fn tiebreakers(suspects: [Fault], notes: Notes) -> List<Question> {
  sizes = Set.of(suspects.filter_map(fault => fault.spacing_mm()))
  Question.all.filter(question => {
    is_in_doubt = notes.answers.has(:cant_tell(question))
    (is_in_doubt and split(question, suspects) > 0) or (question == :spacing and sizes.size > 1)
  })
}
