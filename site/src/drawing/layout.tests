test "each roll and loop is drawn to scale, within half a percent" {
  part = each(Part.all)
  if part.turn_mm is some(turn_mm) {
    drawn_mm = (circuit(part)?.length else 0.0) * mm_per_unit
    expect drawn_mm.is_near(F64(turn_mm), F64(turn_mm) / 200.0)
  } else {
    expect circuit(part) is none
  }
}

test "each part has one label" {
  part = each(Part.all)
  expect (labels_above + labels_below).count(labeled => labeled == part) == 1
}

test "no two leader lines cross" {
  row = each(labels_above, labels_below)
  for i in 1..row.size { expect leader(row[i - 1]).1.x < leader(row[i]).1.x }
}

test "the parts are listed in the order that the sheet meets them" {
  lengths = Part.all.map(part => sheet_after(part).length)
  for i in 1..lengths.size { expect lengths[i] <= lengths[i - 1] }
}

test "a leader line starts at its own label" {
  (row, edge) = each((labels_above, 0.0), (labels_below, 300.0))
  section = each(Section.all)
  (left, right) = column(section)
  parts = row.filter(part => part.section == section)
  for place, part in parts {
    start = leader(part).0
    expect start.y == edge
      and ((start.x - left) / (right - left) * F64(parts.size)).floor() == F64(place)
  }
}
