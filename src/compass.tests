const across_north = Arc { start: 350_00, span: 20_00 }

test "an arc holds both its ends, and nothing past them" {
  expect across_north.end() == 10_00
  expect across_north.has(each(350_00, 359_99, 0, 10_00))
  expect not across_north.has(349_99) and not across_north.has(10_01)
}

test "a bearing that's a hair past an arc's end is outside it" {
  expect across_north.covers(Bearing { tick: 10_00, is_exact: true })
  expect not across_north.covers(Bearing { tick: 10_00, is_exact: false })
  expect not across_north.covers(Bearing { tick: 349_99, is_exact: false })
  expect across_north.covers(Bearing { tick: 359_99, is_exact: false })
}

test "arcs that only touch overlap" {
  expect across_north.overlaps(Arc { start: 10_00, span: 0 })
  expect across_north.overlaps(Arc { start: 300_00, span: 50_00 })
  expect not across_north.overlaps(Arc { start: 10_01, span: 339_98 })
}

expect whole_degrees_beside(22_49) == [22_00, 23_00]
expect whole_degrees_beside(22_50) == [23_00, 22_00]
expect whole_degrees_beside(359_50) == [0, 359_00]

expect in_degrees(5) == "0.05°"
expect in_degrees(359_90) == "359.90°"

test "every angle reads back from its text" {
  for angle in 0..=full_turn {
    text = in_degrees(angle)
    (degrees, some(hundredths)) = text.trim_suffix("°").cut('.') else panic("{text} has no point")
    expect hundredths.size == 2 and "{degrees}{hundredths}".to_int() == angle
  }
}
