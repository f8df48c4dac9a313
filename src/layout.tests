import ./testing/model
import ./testing/random_halls { Scale, SmallScale, hall_of_rivals, random_hall }
import ./testing/sketch { layout_of }

fn confirm(booths: [Str]) -> Layout { layout_of("======== =......# =...#..=", booths) }

fn objection_to(booths: [Str]) -> Objection? {
  _ = confirm(booths) catch BadConfirmation(bad) { return bad.objection }
  none
}

test "confirmed booths stand where they were confirmed, and the others wait" {
  layout = confirm(["A; 2x3; open 2; at B2:D3", "B; 1x1; open 1"])
  expect layout.places == [Rect { left: 1, top: 1, right: 4, bottom: 3 }, none]
  expect layout.owner(3, 2) == 0 and layout.owner(4, 1) is none
}

test "a booth has to suit its place" {
  expect objection_to(["A; 2x2; open 2; at B2:D3"]) == :wrong_size
  expect objection_to(["A; 2x2; open 1; at {each("A2:B3", "D2:E3", "F3:G4", "Y8:Z9")}"])
    == :off_floor
  expect objection_to(["A; 2x2; open 1; at B2:C3"]) == :wrong_opening(2)
  expect objection_to(["A; 2x2; open 1+; at B2:C3"]) is none

  // A column stands along half of its east side.
  expect objection_to(["A; 2x2; open 2+; at F2:G3"]) == :wrong_opening(1)
}

test "booths may touch, but not overlap" {
  expect objection_to(["A; 2x1; open 2; at B2:C2", "B; 2x1; open 1; at D2:E2"]) is none
  expect objection_to(["A; 2x1; open 2; at B2:C2", "B; 2x1; open 1; at C2:D2"])
    == :in_the_way(:overlaps(0))
}

test "a separation binds both booths, whichever came first" {
  (first, second) = ("A; 1x1; open 2; at B2:B2", "B; 1x1; open 1; at F2:F2")
  expect objection_to(["{first}; 3 from B", "{second}; 3 from A"]) is none
  expect objection_to(["{first}; 4 from B", "{second}"]) == :in_the_way(:too_near(0, 4))
  expect objection_to(["{first}; 1 from B", "{second}; 4 from A"]) == :in_the_way(:too_near(0, 4))
}

test "of several separations that a confirmed booth breaks, the first in the file is given" {
  booths = [
    "A; 1x1; open 2; at B2:B2",
    "B; 1x1; open 1; at D2:D2",
    "C; 1x1; open 1; at F2:F2; 1 from A; 2 from B; 9 from A",
  ]
  expect objection_to(booths) == :in_the_way(:too_near(1, 2))
}

test "finds each valid place once, as the model does" (seed: u64, scale: Scale, pick: u16) {
  hall = random_hall(seed, scale)
  var layout = Layout.confirmed(hall)
  for booth in 0..hall.requests.size {
    if layout.places[booth] is not none { continue }

    found = layout.valid_places(booth)
    expected = model.valid_places(hall, layout.places, booth)
    expect found.size == expected.size and Set.of(found) == Set.of(expected)
    if not found.is_empty() { layout.add(booth, found[Int(pick) % found.size]) }
  }
}

test "taking a booth off the floor frees its squares and its rivals" (
  seed: u64,
  scale: SmallScale,
) {
  hall = hall_of_rivals(seed, scale)
  var layout = Layout.confirmed(hall)
  waiting = model.waiting(hall)
  for booth in waiting {
    if layout.valid_places(booth).first() is some(place) { layout.add(booth, place) }
  }

  for booth in waiting {
    place = layout.places[booth] else continue
    expect layout.remove(booth) == place
    expect Set.of(layout.valid_places(booth))
      == Set.of(model.valid_places(hall, layout.places, booth))
  }
}

test "a booth of an absurd size has no place" {
  expect confirm(["A; 9223372036854775807x1; open 1+"]).valid_places(0) == []
}

test "a confirmed booth is refused exactly if it breaks a zone rule, and is told which" (
  seed: u64,
) {
  var hall = random_hall(seed, :small_zoned)
  booth = model.waiting(hall).first() else return
  others = model.confirmed_places(hall)
  valid = model.valid_places(hall, others, booth)
  for place in model.places_without_zones(hall, others, booth) {
    hall.requests[booth].confirmed = place
    _ = Layout.confirmed(hall) catch BadConfirmation(bad) {
      expect bad.booth == booth and not valid.has(place)
      expect match bad.objection {
        :outside_zone(id) =>
          hall.requests[booth].kind.zones.has(id) and not model.lies_in(hall.floor.zones[id], place)
        :reserved_for(id) => model.is_barred_by(hall, id, booth, place)
        else => false
      }

      continue
    }

    expect valid.has(place)
  }
}
