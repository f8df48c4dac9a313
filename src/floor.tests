import ./testing/sketch { layout_of, rect }

fn sample() -> Floor { layout_of("====# =...= =..#= #====").hall.floor }

fn open_sides(name: Str) -> List<Side> {
  Side.all.filter(side => sample().is_open(rect(name), side))
}

expect Floor.of_rows([]) is none
expect Floor.of_rows([[:floor], [:floor, :aisle]]) is none

test "a booth stands only on floor" {
  expect sample().can_hold(rect("B2:C3"))
  expect not sample().can_hold(rect(each("A2:B2", "B2:D3", "B2:F2", "B9:B9")))
}

test "a side is open only if its whole length meets an aisle" {
  expect open_sides("B2:C3") == [:north, :south, :west]
  expect open_sides("B2:D2") == [:north, :east, :west]
  expect open_sides("C2:C2") == [:north]
  expect open_sides("D2:E2") == []
  expect sample().open_count(rect("B2:B2")) == 2
}
