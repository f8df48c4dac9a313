import ./testing/model
import ./testing/random_halls { Scale, random_hall }
import ./testing/sketch { layout_of, rect }

fn usable_in(rows: Str, smallest: Str, zones: [Str] = []) -> UsableFloor {
  UsableFloor.of(layout_of(rows, zones: zones, smallest: smallest))
}

test "floor that's too narrow, too shallow or cut off from the aisles is scrap" {
  expect usable_in("==== ..#. ..#.", "2x2").squares() == 4
  expect usable_in("==== ....", "2x2").squares() == 0
  expect usable_in("==== ....", "1x4").squares() == 4
  expect usable_in("==== #### .... ....", "1x1").squares() == 0
  expect usable_in("==== .... ....", "9223372036854775807x1").squares() == 0
}

test "floor is scrap if only a booth across a reserved zone's edge could cover it" {
  (zones, squares): (List<Str>, Int) = each(
    (["A; A2:A4"], 15),
    (["A; A2:A4; reserved"], 12),  // The zone is too narrow.
    (["A; A2:D4; reserved"], 12),  // So is what it leaves.
    (["A; A4:E4; reserved"], 10),  // It has no aisle, and its edge isn't one.
    (["A; A1:E2; reserved"], 0),   // It's too shallow, and cuts off the rest.
    (["A; A2:A4; B2:B4; reserved"], 15),
    (["A; A2:A4; reserved", "B; B2:B4; reserved"], 9),
  )
  expect usable_in("===== ..... ..... .....", "2x2", zones).squares() == squares
}

test "a booth wastes the sliver beside it and the floor behind it" {
  var usable = usable_in("===== ..... ..... .....", "2x2")
  expect usable.left_by(rect("A2:B4")) == 9
  expect usable.left_by(rect("B2:C4")) == 6
  expect usable.left_by(rect("A2:B3")) == 9
  expect usable.squares() == 15
}

test "agrees with the model as booths are tried and added" (
  seed: u64,
  scale: Scale,
  picks: [(u16, u16); 4],
) {
  hall = random_hall(seed, scale)
  var usable = UsableFloor.of(Layout.confirmed(hall)), places = model.confirmed_places(hall)
  for (tried, added) in picks {
    free = model.free_rects(hall, places)
    if free.is_empty() { break }

    candidate = free[Int(tried) % free.size]
    expect usable.left_by(candidate) == model.usable_squares(hall, places + [some(candidate)]).size

    place = free[Int(added) % free.size]
    usable.occupy(place)
    places.push(place)
    expected = model.usable_squares(hall, places)
    expect usable.squares() == expected.size
    for y in 0..hall.floor.height() {
      for x in 0..hall.floor.width { expect usable.has(x, y) == expected.has((x, y)) }
    }
  }
}
