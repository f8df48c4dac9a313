import ./testing/model
import ./testing/model_reasons
import ./testing/random_halls { Scale, random_hall }
import ./testing/sketch { layout_of }
import ./planner

// Explains the last booth of a hall whose floor is a strip of 7x2 with one corner.
fn reason(booths: [Str]) -> Text {
  of_request(planner.plan(layout_of("======== =....... =.......", booths)).layout, booths.size - 1)
}

test "the floor has no such place" {
  expect reason(["A; 3x3; open 1"])
    == "The hall has no clear 3x3 area with a whole side on an aisle."
  expect reason(["A; 2x2; open 3+"]) == "In this hall, a 2x2 booth can only have 1 or 2 open sides."
  expect reason(["A; 7x2; open 1"]) == "In this hall, a 7x2 booth can only have 2 open sides."
}

test "other booths have the places" {
  expect reason(["A; 2x2; open 2", "B; 2x2; open 2"])
    == "The only place that suits it, B2:C3, is taken by A."
  expect reason(["A; 2x2; open 2; at B2:C3", "B; 2x2; open 1; at E2:F3", "C; 3x2; open 1+"])
    == "The 5 places that suit it are taken. The least crowded, B2:D3, is held by A (confirmed)."
}

test "only the rivals that are in the way are named" {
  expect reason(["A; 2x2; open 2; at B2:C3; 4 from B", "B; 2x2; open 1"])
    == "The 4 free places that suit it are too near a rival. It has to be at least 4 from A (confirmed)."
  expect reason([
    "A; 1x2; open 2; at B2:B3",
    "B; 3x2; open 1; at F2:H3",
    "C; 3x2; open 1; 1 from B",
  ])
    == "The only free place that suits it, C2:E3, is too near a rival. It has to be at least 1 from B (confirmed)."
  expect reason([
    "A; 1x2; open 2; at B2:B3",
    "B; 2x2; open 1; at C2:D3",
    "C; 2x2; open 1; 1 from A; 3 from B",
  ])
    == "The 3 free places that suit it are too near a rival. It has to be at least 3 from B (confirmed)."
}

test "a reason is only shared by requests that it's true of" (seed: u64, scale: Scale) {
  // With one size, the waiting requests differ just in their open sides, zones and rivals.
  var hall = random_hall(seed, scale)
  shape = hall.requests[0].kind.shape
  for booth in model.waiting(hall) { hall.requests[booth].kind.shape = shape }

  _ = checked_reasons(hall)
}

// Returns the plan's reasons, once each has been compared with the model's.
fn checked_reasons(hall: Hall) -> List<Text> {
  layout = planner.plan(Layout.confirmed(hall)).layout
  reasons = of_all_unplaced(layout)
  expect reasons.map(((booth, _)) => booth)
    == model.waiting(hall).filter(booth => layout.places[booth] is none)
  for (booth, given) in reasons {
    expect model_reasons.of_request(hall, layout.places, booth).has(given)
    expect given == of_request(layout, booth)
  }

  reasons.map(((_, given)) => given)
}

test "a reason's counts, places, names and distances are the model's" (seed: u64, scale: Scale) {
  _ = checked_reasons(random_hall(seed, scale))
}

test "the random halls give every form of reason" {
  var reasons = List<Text>()
  for seed in 0..300 {
    for scale in Scale.all { reasons += checked_reasons(random_hall(u64(seed), scale)) }
  }

  for (form, detail) in [
    ("no clear", "area"),
    ("can only have", " 1 open side."),
    ("can only have", "1, 2 or 3"),
    ("lies wholly in", ", Z"),
    ("reserved for", " or Z"),
    ("The only place", " and N"),
    ("The least crowded", "(confirmed) and N"),
    ("The only free place", " and "),
    ("free places", "(confirmed), "),
  ] {
    expect reasons.any(given => given.contains(form) and given.contains(detail))
  }
}
