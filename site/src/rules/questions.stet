// What the key can ask, and what can be answered.

pub type Question = rhythm | spacing | shape | face | surface | light | track

// A sign is something to be seen in the strip, and is one choice of answer to its question.
pub table Sign | question: Question {
  repeats      | :rhythm
  scattered    | :rhythm
  unbroken     | :rhythm
  hole         | :shape
  dent         | :shape
  streak       | :shape
  top          | :face
  underside    | :face
  both         | :face
  glazed       | :surface
  rough        | :surface
  plain        | :surface
  pale         | :light
  dark         | :light
  even         | :light
  steady       | :track
  wanders      | :track
}

// The spacing has no signs, since it's measured.
pub fn Question.signs(self) -> List<Sign> { Sign.all.filter(sign => sign.question == self) }

pub type Distance = Int where 1 <= it <= 999_999, "Enter whole millimeters, from 1 to 999,999."
pub type Tolerance = Int where 0 <= it <= 9_999, "Enter whole millimeters, from 0 to 9,999."
pub type Gaps = Int where 1 <= it <= 20, "Enter from 1 to 20 gaps."

pub const usual_tolerance_mm = 20

// One pull of the tape across one or more gaps between marks. The tolerance is on the whole
// distance, so spanning more gaps pins the spacing down more closely.
pub data Reading {
  distance_mm: Distance,
  tolerance_mm: Tolerance = usual_tolerance_mm,
  gaps: Gaps = 1,
}

// How much further the tape would have read for a part of this size. It's negative for less far.
pub fn Reading.miss_mm(self, turn_mm: u16) -> Int { Int(turn_mm) * @gaps - @distance_mm }

pub fn Reading.allows(self, turn_mm: u16) -> Bool {
  claim result == (@distance_mm - @tolerance_mm <= turn_mm * @gaps <= @distance_mm + @tolerance_mm)

  @miss_mm(turn_mm).abs() <= @tolerance_mm
}

pub type Answer = saw(Sign) | measured(Reading) | cant_tell(Question)

pub fn Answer.question(self) -> Question {
  match self {
    :saw(sign) => sign.question
    :measured(_) => :spacing
    :cant_tell(question) => question
  }
}

test "both ends of the tolerance count" {
  reading = Reading { distance_mm: 2_830, tolerance_mm: 20 }
  expect reading.allows(2_810) and reading.allows(2_850)
  expect not reading.allows(2_809) and not reading.allows(2_851)
}

test "four gaps leave a quarter of the tolerance for each" {
  reading = Reading { distance_mm: 11_320, tolerance_mm: 20, gaps: 4 }
  expect reading.allows(2_825) and reading.allows(2_835)
  expect not reading.allows(2_824) and not reading.allows(2_836)
}
