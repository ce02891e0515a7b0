// The notes as they're kept in the page's address, such as "repeats.2830-20-1.unsure-face".
import ./notes { Notes }
import ./questions { Answer, Distance, Gaps, Question, Reading, Sign, Tolerance }

pub fn write(notes: Notes) -> Text { notes.answers.map(write_answer).join(".") }

fn write_answer(answer: Answer) -> Text {
  match answer {
    :saw(sign) => sign.name
    :measured(reading) => "{reading.distance_mm}-{reading.tolerance_mm}-{reading.gaps}"
    :cant_tell(question) => "unsure-{question.name}"
  }
}

// A word that can't be read is left out, so its question is simply asked again.
pub fn read(text: Str) -> Notes {
  var notes = Notes()
  for word in text.split('.') {
    if read_answer(word) is some(answer) { notes.record(answer) }
  }

  notes
}

fn read_answer(word: Str) -> Answer? {
  match word.split('-').list() {
    [name] => Answer.saw(try Sign.from_name(name))
    ["unsure", name] => Answer.cant_tell(try Question.from_name(name))
    [distance, tolerance, gaps] => Answer.measured(Reading {
      distance_mm: try Distance.of(try distance.to_int()),
      tolerance_mm: try Tolerance.of(try tolerance.to_int()),
      gaps: try Gaps.of(try gaps.to_int()),
    })
    else => none
  }
}

test "any notes read back as they were written" (answers: List<Answer>) {
  var notes = Notes()
  for answer in answers { notes.record(answer) }
  expect read(write(notes)) == notes
}

test "a damaged link keeps the answers that can be read" {
  expect read("").answers.is_empty()
  expect read("hole..blot.0-20-1.2830-20-0.2830-20.unsure-smell.top").answers
    == [:saw(:hole), :saw(:top)]
}
