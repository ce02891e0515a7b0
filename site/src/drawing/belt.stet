// The path of something that's pulled tight round wheels, as the sheet and the felts are.

pub const full_turn = 6.283185307179586

// As in SVG, y grows downward.
pub data Point { x: F64, y: F64 }

pub fn at(x: F64, y: F64) -> Point { Point { x, y } }

pub fn Point.distance_to(self, other: Point) -> F64 { (other.x - @x).hypot(other.y - @y) }

pub fn Point.in_path(self) -> Text { "{@x.to_fixed(2)} {@y.to_fixed(2)}" }

pub data Wheel { center: Point, radius: F64, is_clockwise: Bool = true }

// The same wheel with a layer round it, so that two belts on one roll are drawn side by side.
pub fn Wheel.padded(self, thickness: F64) -> Wheel { Wheel { ..self, radius: @radius + thickness } }

fn Wheel.signed_radius(self) -> F64 {
  if @is_clockwise { @radius } else { -@radius }
}

// The point of the rim that's moving in this direction. A heading of 0 is to the right.
pub fn Wheel.rim(self, heading: F64) -> Point {
  at(@center.x + @signed_radius() * heading.sin(), @center.y - @signed_radius() * heading.cos())
}

// The direction of the straight run from one wheel to the next.
fn heading_between(from: Wheel, to: Wheel) -> F64 {
  between_centers = (to.center.y - from.center.y).atan2(to.center.x - from.center.x)
  lean = (from.signed_radius() - to.signed_radius()) / from.center.distance_to(to.center)

  // A belt may start on a wheel's rim, where rounding can put the lean just past 1.
  between_centers + lean.clamp(-1.0, 1.0).asin()
}

// `path` is for the `d` of an SVG path.
pub data Belt { path: Text, length: F64 }

pub fn thread(start: Point, wheels: [Wheel], end: Point) -> Belt {
  stops = [Wheel { center: start, radius: 0.0 }] + wheels + [Wheel { center: end, radius: 0.0 }]
  var belt = Belt { path: "M{start.in_path()}", length: 0.0 }
  for i in 1..stops.size {
    arriving = heading_between(stops[i - 1], stops[i])
    belt.run(stops[i - 1].rim(arriving), stops[i].rim(arriving))
    if stops.get(i + 1) is some(next) {
      belt.wrap(stops[i], arriving, heading_between(stops[i], next))
    }
  }

  belt
}

fn Belt.run(edit self, from: Point, to: Point) {
  @path.add(" L{to.in_path()}")
  @length += from.distance_to(to)
}

fn Belt.wrap(edit self, wheel: Wheel, arriving: F64, leaving: F64) {
  turned = if wheel.is_clockwise { leaving - arriving } else { arriving - leaving }
  angle = turned.floor_mod(full_turn)
  large_arc = if angle > full_turn / 2.0 { 1 } else { 0 }
  sweep = if wheel.is_clockwise { 1 } else { 0 }
  radius = wheel.radius.to_fixed(2)
  @path.add(" A{radius} {radius} 0 {large_arc} {sweep} {wheel.rim(leaving).in_path()}")
  @length += angle * wheel.radius
}

// Once round the wheel in the way that it turns, from the point that's moving to the right.
pub fn Wheel.outline(self) -> Belt {
  var belt = Belt { path: "M{@rim(0.0).in_path()}", length: 0.0 }
  belt.wrap(self, 0.0, full_turn / 4.0)
  belt.wrap(self, full_turn / 4.0, full_turn)
  belt
}

test "a belt that doubles back has two runs and half of the rim" {
  belt = thread(at(0.0, 10.0), [Wheel { center: at(100.0, 20.0), radius: 10.0 }], at(0.0, 30.0))
  expect belt.path == "M0.00 10.00 L100.00 10.00 A10.00 10.00 0 0 1 100.00 30.00 L0.00 30.00"
  expect belt.length.is_near(231.416, 0.001)
}

test "a belt passes under a wheel that turns counterclockwise" {
  wheel = Wheel { center: at(100.0, 90.0), radius: 10.0, is_clockwise: false }
  belt = thread(at(0.0, 100.0), [wheel], at(110.0, 0.0))
  expect belt.path == "M0.00 100.00 L100.00 100.00 A10.00 10.00 0 0 0 110.00 90.00 L110.00 0.00"
  expect belt.length.is_near(205.708, 0.001)
}
