import ./hall_file
import ./model
import ./planner

// Explains the last booth of a hall whose floor is a strip of 7x2 with one corner.
fn reason(booths: [Str]) -> Text {
  lines = booths.map(booth => "booth {booth}").join("\n")
  hall = hall_file.parse("floor\n========\n=.......\n=.......\nend\n{lines}")
  of_request(planner.plan(Layout.confirmed(hall)), booths.size - 1)
}

test "the floor has no such place" {
  expect reason(["A; 3x3; open 1"])
    == "The hall has no clear 3x3 area with a whole side on an aisle."
  expect reason(["A; 2x2; open 3+"]) == "In this hall, a 2x2 booth can only have 1 or 2 open sides."
  expect reason(["A; 7x2; open 1"]) == "In this hall, a 7x2 booth can only have 2 open sides."
}

test "other booths have the places" {
  expect reason(["A; 2x2; open 2", "B; 2x2; open 2"])
    == "The only place that suits it, B2:C3, is taken by A."
  expect reason(["A; 2x2; open 2; at B2:C3", "B; 2x2; open 1; at E2:F3", "C; 3x2; open 1+"])
    == "The 5 places that suit it are taken. The least crowded, B2:D3, is held by A (confirmed)."
}

test "only the rivals that are in the way are named" {
  expect reason(["A; 2x2; open 2; at B2:C3; 4 from B", "B; 2x2; open 1"])
    == "The 4 free places that suit it are too near a rival. It has to be at least 4 from A (confirmed)."
  expect reason([
    "A; 1x2; open 2; at B2:B3",
    "B; 3x2; open 1; at F2:H3",
    "C; 3x2; open 1; 1 from B",
  ])
    == "The only free place that suits it, C2:E3, is too near a rival. It has to be at least 1 from B (confirmed)."
  expect reason([
    "A; 1x2; open 2; at B2:B3",
    "B; 2x2; open 1; at C2:D3",
    "C; 2x2; open 1; 1 from A; 3 from B",
  ])
    == "The 3 free places that suit it are too near a rival. It has to be at least 3 from B (confirmed)."
}

test "the reason is the one that the model finds" (seed: u64, scale: model.Scale) {
  hall = model.random_hall(seed, scale)
  layout = planner.plan(Layout.confirmed(hall))
  without_rivals = Hall { ..hall, separations: [] }
  for booth, place in layout.places {
    if place is not none { continue }

    words = if model.valid_places(hall, hall.requests.map(_ => none), booth).is_empty() {
      " hall"
    } else if model.valid_places(without_rivals, layout.places, booth).is_empty() {
      " taken"
    } else {
      " too near"
    }

    expect of_request(layout, booth).contains(words)
  }
}
