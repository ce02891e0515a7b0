import ../rules/faults { known_faults }
import ../rules/questions { Sign }

test "each roll and loop is drawn to scale, within half a percent" {
  part = each(Part.all)
  if part.turn_mm is some(turn_mm) {
    drawn_mm = (circuit(part)?.length else 0.0) * mm_per_unit
    expect drawn_mm.is_near(F64(turn_mm), F64(turn_mm) / 200.0)
  } else {
    expect circuit(part) is none
  }
}

test "each part has one label" {
  part = each(Part.all)
  expect (labels_above + labels_below).count(labeled => labeled == part) == 1
}

test "no two leader lines cross" {
  row = each(labels_above, labels_below)
  for i in 1..row.size { expect leader(row[i - 1]).1.x < leader(row[i]).1.x }
}

test "the parts are listed in the order that the sheet meets them" {
  lengths = Part.all.map(part => sheet_after(part).length)
  for i in 1..lengths.size { expect lengths[i] <= lengths[i - 1] }
}

test "a leader line starts at its own label" {
  (row, edge) = each((labels_above, 0.0), (labels_below, 300.0))
  section = each(Section.all)
  (left, right) = column(section)
  parts = row.filter(part => part.section == section)
  for place, part in parts {
    start = leader(part).0
    expect start.y == edge
      and ((start.x - left) / (right - left) * F64(parts.size)).floor() == F64(place)
  }
}

// The face that the drawing turns toward a roll or a loop. Where the two meet, the sheet runs
// level, and the part lies just above or just below it.
fn face_toward(part: Part) -> Sign {
  (own, sheet) = ((rolls(part) + route(part))[0].rim(0.0), touch_point(part))
  expect 0.0 < own.distance_to(sheet) < 3.0 * layer
  if own.y < sheet.y { :top } else { :underside }
}

test "no roll, felt or wire is said to mark only the face that's turned away from it" {
  turning = known_faults.filter(fault => fault.part != :headbox)
  wrong = turning.filter(fault => {
    fault.signs_for(:face).any(face => face != :both and face != face_toward(fault.part))
  })

  expect wrong.map(fault => "{fault.part.label}: {fault.title}") == []
}
