// Why a request has no place, worked out from the model.
import ../geometry { Rect }
import ../hall { Hall, Opening, Request }
import ./hall_text
import ./model

// Each reason that could be given for a request that has no place.
pub fn of_request(hall: Hall, places: [Rect?], booth: Size) -> List<Text> {
  without_rivals = Hall { ..hall, separations: [] }
  unzoned = model.places_without_zones(without_rivals, places.map(_ => none), booth)
  if unzoned.is_empty() { return [floor_reason(hall, booth)] }

  suitable = model.valid_places(without_rivals, places.map(_ => none), booth)
  if suitable.is_empty() { return [zone_reason(hall, booth, unzoned)] }

  free = model.valid_places(without_rivals, places, booth)
  if free.is_empty() { return taken_reasons(hall, places, suitable) }
  [rival_reason(hall, places, booth, free)]
}

fn floor_reason(hall: Hall, booth: Size) -> Text {
  var any_opening = Hall { ..hall, separations: [] }
  any_opening.requests[booth].kind.opening = Opening { sides: 1, or_more: true }
  places = model.places_without_zones(any_opening, hall.requests.map(_ => none), booth)
  size = "{hall.requests[booth].kind.shape.width}x{hall.requests[booth].kind.shape.height}"
  if places.is_empty() {
    return "The hall has no clear {size} area with a whole side on an aisle."
  }

  counts = Set.of(places.map(place => "{model.open_sides(hall, place)}")).keys().sorted()
  noun = if counts == ["1"] { "side" } else { "sides" }
  "In this hall, a {size} booth can only have {listed(counts, "or")} open {noun}."
}

fn zone_reason(hall: Hall, booth: Size, unzoned: [Rect]) -> Text {
  inside = unzoned.filter(place => model.lies_in_its_zones(hall, booth, place))
  var own = List<Text>(), barring = List<Text>()
  for id, zone in hall.floor.zones {
    if hall.requests[booth].kind.zones.has(id) { own.push(zone.name) }
    if inside.any(place => model.is_barred_by(hall, id, booth, place)) { barring.push(zone.name) }
  }

  if inside.is_empty() {
    return "No place that suits it lies wholly in {listed(own, "and")}."
  }

  "Every place that suits it uses floor reserved for {listed(barring, "or")}."
}

// One reason for each of the least crowded places, since any of them would do.
fn taken_reasons(hall: Hall, places: [Rect?], suitable: [Rect]) -> List<Text> {
  holders = suitable.map(place => {
    Set.of(model.squares(place).filter_map(((x, y)) => model.owner(places, x, y))).keys()
  })

  var reasons = List<Text>()
  for at, place in suitable {
    if holders.any(others => others.size < holders[at].size) { continue }

    name = hall_text.place_name(place)
    names = listed(holders[at].map(holder => named(hall.requests[holder])), "and")
    reasons.push(
      if suitable.size == 1 {
        "The only place that suits it, {name}, is taken by {names}."
      } else {
        "The {suitable.size} places that suit it are taken. The least crowded, {name}, is held by {names}."
      }
    )
  }

  reasons
}

// A separation is named if it would rule out a free place by itself.
fn rival_reason(hall: Hall, places: [Rect?], booth: Size, free: [Rect]) -> Text {
  var limits = Set<Text>()
  for separation in hall.separations {
    if model.valid_places(Hall { ..hall, separations: [separation] }, places, booth) != free {
      rival = separation.asker + separation.rival - booth
      limits.add("{separation.distance} from {named(hall.requests[rival])}")
    }
  }

  subject = if free is [only] {
    "The only free place that suits it, {hall_text.place_name(only)}, is"
  } else {
    "The {free.size} free places that suit it are"
  }

  "{subject} too near a rival. It has to be at least {listed(limits.keys(), "and")}."
}

fn named(request: Request) -> Text {
  request.name + if request.confirmed is none { "" } else { " (confirmed)" }
}

fn listed(items: [Text], conjunction: Str) -> Text {
  var text = ""
  for at, item in items {
    if at > 0 {
      text.add(if at == items.size - 1 { " {conjunction} " } else { ", " })
    }

    text.add(item)
  }

  text
}
