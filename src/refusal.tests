import ./hall_file
import ./model
import ./planner

// Explains the last booth of a hall whose floor is a strip of 7x2 with one corner.
fn reason(booths: [Str]) -> Text {
  lines = booths.map(booth => "booth {booth}").join("\n")
  hall = hall_file.parse("floor\n========\n=.......\n=.......\nend\n{lines}")
  of_request(planner.plan(Layout.confirmed(hall)).layout, booths.size - 1)
}

test "the floor has no such place" {
  expect reason(["A; 3x3; open 1"])
    == "The hall has no clear 3x3 area with a whole side on an aisle."
  expect reason(["A; 2x2; open 3+"]) == "In this hall, a 2x2 booth can only have 1 or 2 open sides."
  expect reason(["A; 7x2; open 1"]) == "In this hall, a 7x2 booth can only have 2 open sides."
}

test "other booths have the places" {
  expect reason(["A; 2x2; open 2", "B; 2x2; open 2"])
    == "The only place that suits it, B2:C3, is taken by A."
  expect reason(["A; 2x2; open 2; at B2:C3", "B; 2x2; open 1; at E2:F3", "C; 3x2; open 1+"])
    == "The 5 places that suit it are taken. The least crowded, B2:D3, is held by A (confirmed)."
}

test "only the rivals that are in the way are named" {
  expect reason(["A; 2x2; open 2; at B2:C3; 4 from B", "B; 2x2; open 1"])
    == "The 4 free places that suit it are too near a rival. It has to be at least 4 from A (confirmed)."
  expect reason([
    "A; 1x2; open 2; at B2:B3",
    "B; 3x2; open 1; at F2:H3",
    "C; 3x2; open 1; 1 from B",
  ])
    == "The only free place that suits it, C2:E3, is too near a rival. It has to be at least 1 from B (confirmed)."
  expect reason([
    "A; 1x2; open 2; at B2:B3",
    "B; 2x2; open 1; at C2:D3",
    "C; 2x2; open 1; 1 from A; 3 from B",
  ])
    == "The 3 free places that suit it are too near a rival. It has to be at least 3 from B (confirmed)."
}

test "a reason is only shared by requests that it's true of" (seed: u64, scale: model.Scale) {
  // With one size, the waiting requests differ just in their open sides, zones and rivals.
  var hall = model.random_hall(seed, scale)
  shape = hall.requests[0].shape
  for booth in model.waiting(hall) { hall.requests[booth].shape = shape }

  _ = checked_reasons(hall)
}

fn listed(items: [Text], conjunction: Str) -> Text {
  var text = ""
  for at, item in items {
    if at > 0 {
      text.add(if at == items.size - 1 { " {conjunction} " } else { ", " })
    }

    text.add(item)
  }

  text
}

fn named(request: Request) -> Text {
  request.name + if request.confirmed is none { "" } else { " (confirmed)" }
}

fn model_floor_reason(hall: Hall, booth: Booth) -> Text {
  var any_opening = Hall { ..hall, separations: [] }
  any_opening.requests[booth].opening = Opening { sides: 1, or_more: true }
  places = model.places_without_zones(any_opening, hall.requests.map(_ => none), booth)
  size = "{hall.requests[booth].shape.width}x{hall.requests[booth].shape.height}"
  if places.is_empty() {
    return "The hall has no clear {size} area with a whole side on an aisle."
  }

  counts = Set.of(places.map(place => "{model.open_sides(hall, place)}")).keys().sorted()
  noun = if counts == ["1"] { "side" } else { "sides" }
  "In this hall, a {size} booth can only have {listed(counts, "or")} open {noun}."
}

fn model_zone_reason(hall: Hall, booth: Booth, unzoned: [Rect]) -> Text {
  inside = unzoned.filter(place => model.lies_in_its_zones(hall, booth, place))
  var own = List<Text>(), barring = List<Text>()
  for id, zone in hall.floor.zones {
    if hall.requests[booth].zones.has(id) { own.push(zone.name) }
    if inside.any(place => model.is_barred_by(hall, id, booth, place)) { barring.push(zone.name) }
  }

  if inside.is_empty() {
    return "No place that suits it lies wholly in {listed(own, "and")}."
  }

  "Every place that suits it uses floor reserved for {listed(barring, "or")}."
}

// One reason for each of the least crowded places, since any of them would do.
fn model_taken_reasons(hall: Hall, places: [Rect?], suitable: [Rect]) -> List<Text> {
  holders = suitable.map(place => {
    Set.of(model.squares(place).filter_map(((x, y)) => model.owner(places, x, y))).keys()
  })

  var reasons = List<Text>()
  for at, place in suitable {
    if holders.any(others => others.size < holders[at].size) { continue }

    name = model.place_name(place)
    names = listed(holders[at].map(holder => named(hall.requests[holder])), "and")
    reasons.push(
      if suitable.size == 1 {
        "The only place that suits it, {name}, is taken by {names}."
      } else {
        "The {suitable.size} places that suit it are taken. The least crowded, {name}, is held by {names}."
      }
    )
  }

  reasons
}

// A separation is named if it would rule out a free place by itself.
fn model_rival_reason(hall: Hall, places: [Rect?], booth: Booth, free: [Rect]) -> Text {
  var limits = Set<Text>()
  for separation in hall.separations {
    if model.valid_places(Hall { ..hall, separations: [separation] }, places, booth) != free {
      rival = separation.asker + separation.rival - booth
      limits.add("{separation.distance} from {named(hall.requests[rival])}")
    }
  }

  subject = if free is [only] {
    "The only free place that suits it, {model.place_name(only)}, is"
  } else {
    "The {free.size} free places that suit it are"
  }

  "{subject} too near a rival. It has to be at least {listed(limits.keys(), "and")}."
}

fn model_reasons(hall: Hall, places: [Rect?], booth: Booth) -> List<Text> {
  without_rivals = Hall { ..hall, separations: [] }
  unzoned = model.places_without_zones(without_rivals, places.map(_ => none), booth)
  if unzoned.is_empty() { return [model_floor_reason(hall, booth)] }

  suitable = model.valid_places(without_rivals, places.map(_ => none), booth)
  if suitable.is_empty() { return [model_zone_reason(hall, booth, unzoned)] }

  free = model.valid_places(without_rivals, places, booth)
  if free.is_empty() { return model_taken_reasons(hall, places, suitable) }
  [model_rival_reason(hall, places, booth, free)]
}

// Returns the plan's reasons, once each has been compared with the model's.
fn checked_reasons(hall: Hall) -> List<Text> {
  layout = planner.plan(Layout.confirmed(hall)).layout
  reasons = of_all_unplaced(layout)
  expect reasons.map(((booth, _)) => booth)
    == model.waiting(hall).filter(booth => layout.places[booth] is none)
  for (booth, given) in reasons {
    expect model_reasons(hall, layout.places, booth).has(given)
    expect given == of_request(layout, booth)
  }

  reasons.map(((_, given)) => given)
}

test "a reason's counts, places, names and distances are the model's" (
  seed: u64,
  scale: model.Scale,
) {
  _ = checked_reasons(model.random_hall(seed, scale))
}

test "the random halls give every form of reason" {
  var reasons = List<Text>()
  for seed in 0..300 {
    for scale in model.Scale.all {
      reasons += checked_reasons(model.random_hall(u64(seed), scale))
    }
  }

  for (form, detail) in [
    ("no clear", "area"),
    ("can only have", " 1 open side."),
    ("can only have", "1, 2 or 3"),
    ("lies wholly in", ", Z"),
    ("reserved for", " or Z"),
    ("The only place", " and N"),
    ("The least crowded", "(confirmed) and N"),
    ("The only free place", " and "),
    ("free places", "(confirmed), "),
  ] {
    expect reasons.any(given => given.contains(form) and given.contains(detail))
  }
}
