// The notes as they're kept in the page's address, such as
// "repeats.2830-20-1.unsure-face.clean-wire".
import ./link_words { is_in_a_word, words_read_back, words_split_back }
import ./machine { Part }
import ./notes { Notes }
import ./questions { Answer, Distance, Gaps, Question, Reading, Sign, Tolerance }

pub fn write(notes: Notes) -> Text {
  claim read(result) == notes
  claim every byte in result.bytes { byte == '.' or is_in_a_word(byte) }

  words = notes.answers.map(write_answer)
  text = words.join(".")
  proof words_split_back(words)
  proof words_read_back(words, notes.answers, word => read_answer(word))
  prove answers_in(text) == notes.answers
  text
}

fn write_answer(answer: Answer) -> Text {
  claim read_answer(result) == answer
  claim every byte in result.bytes { is_in_a_word(byte) }

  match answer {
    :saw(sign) => sign.name
    :measured(reading) => "{reading.distance_mm}-{reading.tolerance_mm}-{reading.gaps}"
    :cant_tell(question) => "unsure-{question.name}"
    :clean(part) => "clean-{part.name}"
  }
}

// A word that can't be read is left out, so its question is simply asked again.
pub fn read(text: Str) -> Notes {
  claim never panics

  Notes.of(answers_in(text))
}

fn answers_in(text: Str) -> List<Answer> {
  text.split('.').list().filter_map(word => read_answer(word))
}

fn read_answer(word: Str) -> Answer? {
  (first, some(rest)) = word.cut('-') else return Answer.saw(try Sign.from_name(word))
  if first == "unsure" { return Answer.cant_tell(try Question.from_name(rest)) }
  if first == "clean" { return Answer.clean(try Part.from_name(rest)) }
  (tolerance, some(gaps)) = rest.cut('-') else return none
  Answer.measured(Reading {
    distance_mm: try Distance.of(try first.to_int()),
    tolerance_mm: try Tolerance.of(try tolerance.to_int()),
    gaps: try Gaps.of(try gaps.to_int()),
  })
}

test "any notes read back as they were written" (answers: List<Answer>) {
  notes = Notes.of(answers)
  expect read(write(notes)) == notes
}

test "a damaged link keeps the answers that can be read" {
  expect read("").answers.is_empty()
  expect read("hole..blot.0-20-1.2830-20-0.2830-20.unsure-smell.top").answers
    == [:saw(:hole), :saw(:top)]
}

test "a word with a piece too many, or a number out of range, is left out" {
  word = each(
    "hole-",
    "unsure",
    "unsure-face-top",
    "clean",
    "clean-winder",
    "clean-wire-top",
    "2830-20-1-1",
    "2830--20-1",
    "-2830-20-1",
    "1000000-20-1",
    "2830-10000-1",
    "2830-20-21",
    "99999999999999999999-20-1",
  )
  expect read("top.{word}").answers == [:saw(:top)]
}

test "of two answers to one question, the later stands" {
  expect read("hole.top.dent").answers == [:saw(:top), :saw(:dent)]
}
