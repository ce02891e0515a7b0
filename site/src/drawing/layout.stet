// Where each part is in the side view. Rolls and loops are all drawn to one scale.
import ../rules/machine { Part, Section }
import ./belt { Belt, Point, Wheel, at, full_turn, thread }

pub const width = 1400.0
pub const height = 300.0
pub const mm_per_unit = 20.0

// The sheet runs level at this height, except in the dryers.
const sheet_y = 150.0

// This is the room that's left for a sheet or a felt where it lies on a roll.
const layer = 1.8

// One turn of the part, in the drawing's units.
pub fn turn_length(part: Part) -> F64 { F64(part.turn_mm else 0) / mm_per_unit }

fn over_sheet(part: Part, x: F64, gap: F64 = layer / 2.0) -> Wheel {
  flipped(under_sheet(part, x, gap: gap), 0.0)
}

fn under_sheet(part: Part, x: F64, gap: F64 = layer / 2.0) -> Wheel {
  radius = turn_length(part) / full_turn
  Wheel { center: at(x, sheet_y + gap + radius), radius }
}

// The wheel's mirror image on the other side of the sheet, moved along the machine.
fn flipped(wheel: Wheel, along: F64) -> Wheel {
  center = at(wheel.center.x + along, 2.0 * sheet_y - wheel.center.y)
  Wheel { center, radius: wheel.radius, is_clockwise: not wheel.is_clockwise }
}

fn top_dryer(x: F64) -> Wheel {
  Wheel { center: at(x, 108.0), radius: turn_length(:top_dryers) / full_turn }
}

// The rolls that are the part itself. A loop has none.
pub fn rolls(part: Part) -> List<Wheel> {
  match part {
    :breast_roll => [under_sheet(part, 100.0, gap: 2.0 * layer)]
    :dandy_roll => [over_sheet(part, 250.0)]
    :couch_roll => [under_sheet(part, 350.0, gap: 2.0 * layer)]
    :granite_roll => [over_sheet(part, 480.0)]
    :suction_roll => [under_sheet(part, 480.0, gap: 2.0 * layer)]
    :grooved_roll => [over_sheet(part, 612.0, gap: 2.0 * layer)]
    :smooth_roll => [under_sheet(part, 612.0)]
    :top_dryers => [765.0, 865.0, 965.0].map(top_dryer)
    :bottom_dryers => [815.0, 915.0, 1015.0].map(x => flipped(top_dryer(x), 0.0))
    :top_size_roll => [over_sheet(part, 1126.0)]
    :bottom_size_roll => [under_sheet(part, 1126.0)]
    :calender_roll => [over_sheet(part, 1238.0)]
    :king_roll => [under_sheet(part, 1238.0)]
    :reel_drum => [under_sheet(part, 1304.0)]
    :headbox | :wire | :bottom_felt | :top_felt | :top_dryer_felt | :bottom_dryer_felt => []
  }
}

const guide_radius = 6.0

fn guide(x: F64, y: F64, is_clockwise: Bool = true) -> Wheel {
  Wheel { center: at(x, y), radius: guide_radius, is_clockwise }
}

const wire_guides = [
  guide(322.0, 250.0),
  guide(232.0, 222.0, is_clockwise: false),
  guide(150.0, 246.0),
]

const press_guides = [
  guide(538.0, 168.0),
  guide(546.0, 254.0),
  guide(496.0, 234.0, is_clockwise: false),
  guide(416.0, 254.0),
  guide(422.0, 166.0),
]

fn top_dryer_felt_route() -> List<Wheel> {
  dryers = rolls(:top_dryers).map(dryer => dryer.padded(2.0 * layer))
  [
    dryers[0],
    guide(815.0, 128.0, is_clockwise: false),
    dryers[1],
    guide(915.0, 128.0, is_clockwise: false),
    dryers[2],
    guide(1020.0, 112.0, is_clockwise: false),
    guide(1030.0, 30.0, is_clockwise: false),
    guide(815.0, 38.0),
    guide(702.0, 30.0, is_clockwise: false),
    guide(710.0, 112.0, is_clockwise: false),
  ]
}

// The wheels that a loop runs round, from one where it meets the sheet. Other parts have none.
fn route(part: Part) -> List<Wheel> {
  match part {
    :wire => [wrapped(:breast_roll), wrapped(:couch_roll)] + wire_guides
    :bottom_felt => [wrapped(:suction_roll)] + press_guides
    :top_felt => [wrapped(:grooved_roll)] + press_guides.map(wheel => flipped(wheel, 132.0))
    :top_dryer_felt => top_dryer_felt_route()
    :bottom_dryer_felt => top_dryer_felt_route().map(wheel => flipped(wheel, 50.0))
    else => []
  }
}

fn wrapped(roll: Part) -> Wheel { rolls(roll)[0].padded(layer) }

// The small rolls that carry a loop.
pub fn guides(part: Part) -> List<Wheel> {
  route(part).filter(wheel => wheel.radius == guide_radius)
}

// Once round the part, from where it meets the sheet.
pub fn circuit(part: Part) -> Belt? {
  if not part.is_loop() { return rolls(part).first()?.outline() }
  wheels = route(part)
  start = wheels[0].rim(0.0)

  // The wire leaves its first roll level, so it has no wrap there until it comes back.
  onward = if part == :wire { wheels[1..] } else { wheels[..] }
  thread(start, onward + [wheels[0]], start)
}

pub const dryer_entry = guide(700.0, sheet_y - guide_radius, is_clockwise: false)
pub const dryer_exit = guide(1082.0, sheet_y + guide_radius)
pub const reel = Wheel { center: at(1358.0, 143.0), radius: 36.0, is_clockwise: false }

// The sheet's path from where the part touches it, on to the reel.
pub fn sheet_after(part: Part) -> Belt {
  dryers = (rolls(:top_dryers) + rolls(:bottom_dryers)).map(dryer => dryer.padded(layer))
  drum = rolls(:reel_drum)[0].padded(layer / 2.0)
  wheels = (dryers + [dryer_entry, dryer_exit, drum]).sorted_by(wheel => wheel.center.x)
  start = touch_point(part)
  thread(start, wheels.filter(wheel => wheel.center.x >= start.x), drum.rim(1.0))
}

fn touch_point(part: Part) -> Point {
  match part {
    :headbox => at(92.0, sheet_y)
    :top_dryers | :top_dryer_felt => wrapped(:top_dryers).rim(0.0)
    :bottom_dryers | :bottom_dryer_felt => wrapped(:bottom_dryers).rim(0.0)
    else => at((rolls(part) + route(part))[0].center.x, sheet_y)
  }
}

// Each section has a column, with its heading at the top and its labels above and below the
// drawing. This gives the column's two edges, which are moved from the machine's own to make room
// for labels.
pub table column(section: Section) -> (F64, F64) {
  :forming   => (0.0, 365.0)
  :pressing  => (365.0, 735.0)
  :drying    => (735.0, 1030.0)
  :finishing => (1030.0, width)
}

// The lines that part the sections. Each leaves the edge of a column to pass between the parts.
pub const borders =
  [border(:pressing, 393.0), border(:drying, 690.0), border(:finishing, 1096.0)].join(" ")

fn border(section: Section, x: F64) -> Text {
  edge = column(section).0
  "M{edge} 0v5L{x} 18V{height - 18.0}L{edge} {height - 5.0}v5"
}

pub const labels_above: List<Part> = [
  :headbox, :dandy_roll, :granite_roll, :top_felt, :grooved_roll,
  :top_dryer_felt, :top_dryers, :top_size_roll, :calender_roll, :reel_drum,
]

pub const labels_below: List<Part> = [
  :breast_roll, :wire, :couch_roll, :suction_roll, :bottom_felt,
  :smooth_roll, :bottom_dryer_felt, :bottom_dryers, :bottom_size_roll, :king_roll,
]

// The line from a part's label to the hub of its nearest wheel.
pub fn leader(part: Part) -> (Point, Point) {
  (row, y) = if labels_above.has(part) { (labels_above, 0.0) } else { (labels_below, height) }
  neighbors = row.filter(other => other.section == part.section)
  (start, end) = column(part.section)
  label_width = (end - start) / F64(neighbors.size)
  left = start + label_width * F64(neighbors.find(part) else panic("every part has a label"))
  hubs = (rolls(part) + guides(part)).map(wheel => wheel.center)
  hub = hubs.min_by(it => it.distance_to(at(left + 30.0, y))) else headbox_middle
  (at(hub.x.clamp(left + 6.0, left + label_width - 20.0), y), hub)
}

pub const headbox_outline = "M6 152V90q0-10 10-10h42q10 0 10 10v38l24 19v4l-14 1z"
const headbox_middle = at(36.0, 104.0)
