// The invented paper machine: its sections, its parts and their sizes.

pub table Section | label: Str {
  forming         | "Forming"
  pressing        | "Pressing"
  drying          | "Drying"
  finishing       | "Finishing"
}

// The parts are in the order that the sheet meets them. `turn_mm` is how much paper passes in one
// turn, which is a roll's circumference or a loop's length. The headbox doesn't turn. These are the
// standard sizes, which `Settings` can change.
//
// Several sizes are close or equal on purpose, as they are on real machines.
pub table Part      | label: Str          | section: Section | turn_mm: u16? {
  headbox           | "Headbox"           | :forming         | none
  breast_roll       | "Breast roll"       | :forming         | 2_388
  wire              | "Wire"              | :forming         | 14_360
  dandy_roll        | "Dandy roll"        | :forming         | 2_827
  couch_roll        | "Couch roll"        | :forming         | 3_142
  bottom_felt       | "Bottom felt"       | :pressing        | 9_500
  granite_roll      | "Granite roll"      | :pressing        | 3_456
  suction_roll      | "Suction roll"      | :pressing        | 3_157
  top_felt          | "Top felt"          | :pressing        | 9_530
  grooved_roll      | "Grooved roll"      | :pressing        | 2_812
  smooth_roll       | "Smooth roll"       | :pressing        | 2_843
  top_dryer_felt    | "Top dryer felt"    | :drying          | 21_440
  top_dryers        | "Top dryers"        | :drying          | 4_712
  bottom_dryer_felt | "Bottom dryer felt" | :drying          | 21_380
  bottom_dryers     | "Bottom dryers"     | :drying          | 4_712
  top_size_roll     | "Top size roll"     | :finishing       | 2_513
  bottom_size_roll  | "Bottom size roll"  | :finishing       | 2_513
  calender_roll     | "Calender roll"     | :finishing       | 1_885
  king_roll         | "King roll"         | :finishing       | 2_419
  reel_drum         | "Reel drum"         | :finishing       | 3_424
}

// Whether the part is a loop of fabric.
pub fn Part.is_loop(self) -> Bool { self == :wire or @is_felt() }

pub fn Part.is_felt(self) -> Bool {
  self is :bottom_felt | :top_felt | :top_dryer_felt | :bottom_dryer_felt
}
