// What's offered once the key has stopped: a way to break a tie, or to be surer of one part.
import ./choosing { is_worth_asking, next_question, separates, split }
import ./faults { Fault }
import ./notes { Notes }
import ./questions { Answer, Question, Reading }
import ./settings { Range }
import ./suspects { fits }

// When the key has stopped at a tie, these are the questions that could still break it: those that
// got "can't tell", and the spacing if a closer measurement could tell the ranges apart.
pub fn tiebreakers(suspects: [Fault], notes: Notes) -> List<Question> {
  claim every question: Question {
    result.has(question)
      == (is_worth_asking(question, suspects)
        and if question == :spacing {
          not needs_narrower_stretch(suspects, notes)
        } else {
          notes.answers.has(:cant_tell(question))
        })
  }

  tape_could_help = not needs_narrower_stretch(suspects, notes)
  Question.all.filter(question => {
    can_sharpen = if question == :spacing {
      tape_could_help
    } else {
      notes.answers.has(:cant_tell(question))
    }

    can_sharpen and split(question, suspects) > 0
  })
}

// The harm to avoid is "No other question separates them" when one does. Once the key has stopped,
// take any answer at all that would separate the suspects, such as a reading to the millimeter. Its
// question is offered, unless a sign has already been given for it, or it's the spacing and the
// page offers to narrow the stretch instead.
pub proof fn no_way_to_break_a_tie_is_hidden(suspects: [Fault], notes: Notes, answer: Answer) {
  require every suspect in suspects {
    every given in notes.answers { fits(suspect, given) }
  }

  require next_question(suspects, notes) is none and separates(answer, suspects)
  claim if answer.question() is some(question) {
    tiebreakers(suspects, notes).has(question)
      or notes.answer_to(question) is some(:saw(_))
      or (question == :spacing and needs_narrower_stretch(suspects, notes))
  }
}

// Nor is anyone sent back to the strip for nothing.
pub proof fn every_tiebreaker_can_help(suspects: [Fault], notes: Notes, question: Question) {
  require tiebreakers(suspects, notes).has(question)
  claim any answer: Answer {
    answer.question() == question and separates(answer, suspects)
  }
}

// Whether the suspects' ranges differ, but each holds the measurement with all of its tolerance.
pub fn needs_narrower_stretch(suspects: [Fault], notes: Notes) -> Bool {
  claim result
    == (is_worth_asking(:spacing, suspects)
      and notes.reading() is some(tape)
      and every suspect in suspects {
        suspect.spacing() is some(range)
          and range.low_mm * tape.gaps <= tape.distance_mm - tape.tolerance_mm
          and tape.distance_mm + tape.tolerance_mm <= range.high_mm * tape.gaps
      })

  reading = notes.reading() else return false
  split(:spacing, suspects) > 0
    and suspects.all(suspect => suspect.spacing() is some(range) and reading.lies_inside(range))
}

// The harm to avoid is "A better tape can't help" when it could. Two true readings have some
// spacing in common, whatever their gaps and tolerances, and no such reading clears a suspect.
pub proof fn no_better_tape_could_help(
  suspects: [Fault],
  notes: Notes,
  first: Reading,
  better: Reading,
  suspect: Fault,
) {
  require needs_narrower_stretch(suspects, notes) and notes.reading() == first
  require starts_by_the_end_of(first, better) and starts_by_the_end_of(better, first)
  require suspects.has(suspect)
  claim fits(suspect, :measured(better))

  if suspect.spacing() is some(range) { meets_the_range_too(range, first, better) }
}

proof fn meets_the_range_too(range: Range, first: Reading, better: Reading) {
  require first.lies_inside(range)
  require starts_by_the_end_of(first, better) and starts_by_the_end_of(better, first)
  claim range.low_mm * better.gaps <= better.distance_mm + better.tolerance_mm
  claim better.distance_mm - better.tolerance_mm <= range.high_mm * better.gaps
}

// Whether the least spacing that one reading allows is at most the greatest that the other does.
spec fn starts_by_the_end_of(one: Reading, other: Reading) -> Bool {
  (one.distance_mm - one.tolerance_mm) * other.gaps
    <= (other.distance_mm + other.tolerance_mm) * one.gaps
}

// When one part is left, these are the questions that would make it surer: those that haven't been
// asked, and those that got "can't tell" and could separate its faults.
pub fn confirmations(suspects: [Fault], notes: Notes) -> List<Question> {
  claim every question: Question {
    result.has(question)
      == if notes.answer_to(question) is none {
        question != :spacing or any fault in suspects { fault.spacing() is not none }
      } else {
        notes.answers.has(:cant_tell(question)) and is_worth_asking(question, suspects)
      }
  }

  can_measure = suspects.any(fault => fault.spacing() is not none)
  Question.all.filter(question => match notes.answer_to(question) {
    none => question != :spacing or can_measure
    some(:cant_tell(_)) => split(question, suspects) > 0
    else => false
  })
}
