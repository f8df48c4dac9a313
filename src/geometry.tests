import ./testing/sketch { rect }

expect [0, 25, 26, 701, 702].map(x => column_name(x)) == ["A", "Z", "AA", "ZZ", "AAA"]
expect rect("b2:D3") == Rect { left: 1, top: 1, right: 4, bottom: 3 }
expect parse_shape("3x2") == Shape { width: 3, height: 2 }

test "a rectangle's name reads back" (place: Rect) { expect parse_rect(place.text()) == place }

test "a malformed rectangle is refused" {
  name = each(
    "",
    "A1",
    "A1:",
    "A0:B1",
    "1:B2",
    "A:B2",
    "B1:A1",
    "A2:A1",
    "A1:B2x",
    "A1:É2",
    "A1:ZZZZZZZZZZZZZZZ1",
    "A1:A99999999999999999999",
  )
  expect parse_rect(name) is none
}

test "a malformed size is refused" {
  expect parse_shape(each("3", "3x", "x2", "0x2", "3x-2", "3x2x1", "99999999999999999999x1"))
    is none
}

test "distance is the straight line between the nearest points" {
  expect not rect("A1:B2").is_apart(rect("C3:D4"), 1)
  expect rect("A1:B2").is_apart(rect("F2:G3"), 3) and not rect("A1:B2").is_apart(rect("F2:G3"), 4)

  // These have 3 columns and 4 rows between them.
  expect rect("A1:A1").is_apart(rect("E6:E6"), 5) and not rect("A1:A1").is_apart(rect("E6:E6"), 6)
  expect not rect("A1:A1").is_apart(rect("E6:E6"), Int.max_value())
}
