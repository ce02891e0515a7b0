// What the key can ask, and what can be answered.
import ./machine { Part }
import ./settings { Range }

pub type Question = rhythm | spacing | shape | face | surface | light | track

// A sign is something to be seen in the strip, and is one choice of answer to its question.
pub table Sign | question: Question {
  repeats      | :rhythm
  scattered    | :rhythm
  unbroken     | :rhythm
  hole         | :shape
  dent         | :shape
  streak       | :shape
  top          | :face
  underside    | :face
  both         | :face
  glazed       | :surface
  rough        | :surface
  plain        | :surface
  pale         | :light
  dark         | :light
  even         | :light
  steady       | :track
  wanders      | :track
}

// The spacing has no signs, since it's measured.
pub fn Question.signs(self) -> List<Sign> { Sign.all.filter(sign => sign.question == self) }

pub type Distance = Int where 1 <= it <= 999_999, "Enter whole millimeters, from 1 to 999,999."
pub type Tolerance = Int where 0 <= it <= 9_999, "Enter whole millimeters, from 0 to 9,999."
pub type Gaps = Int where 1 <= it <= 20, "Enter from 1 to 20 gaps."

pub const usual_tolerance_mm = 20

// One pull of the tape across one or more gaps between marks. The tolerance is on the whole
// distance, so spanning more gaps pins the spacing down more closely.
pub data Reading {
  distance_mm: Distance,
  tolerance_mm: Tolerance = usual_tolerance_mm,
  gaps: Gaps = 1,
}

// How much further the tape would have had to read to reach the range's nearer end. It's negative
// for less far, and 0 inside the range.
pub fn Reading.miss_mm(self, range: Range) -> Int {
  @distance_mm.clamp(range.low_mm * @gaps, range.high_mm * @gaps) - @distance_mm
}

pub fn Reading.allows(self, range: Range) -> Bool {
  claim result
    == (range.low_mm * @gaps <= @distance_mm + @tolerance_mm
      and @distance_mm - @tolerance_mm <= range.high_mm * @gaps)

  @miss_mm(range).abs() <= @tolerance_mm
}

pub fn Reading.lies_inside(self, range: Range) -> Bool {
  range.low_mm * @gaps + @tolerance_mm <= @distance_mm <= range.high_mm * @gaps - @tolerance_mm
}

// An answer of `clean` crosses off a part that has been looked at. The key never asks for one.
pub type Answer = saw(Sign) | measured(Reading) | cant_tell(Question) | clean(Part)

// What an answer is about.
pub type Subject = question(Question) | part(Part)

pub fn Answer.subject(self) -> Subject {
  match self {
    :saw(sign) => :question(sign.question)
    :measured(_) => :question(:spacing)
    :cant_tell(question) => :question(question)
    :clean(part) => :part(part)
  }
}

pub fn Answer.question(self) -> Question? {
  if @subject() is :question(question) { question } else { none }
}
