// Explains why a booth can't be placed.
import ./floor { Floor, ZoneId }
import ./geometry { Rect }
import ./hall { Booth, Hall, Kind, Opening, SideCount }
import ./layout { BadConfirmation, Layout }
import ./sites

// What the hall has for one kind of booth, leaving zones aside.
type Offer = places(List<Rect>) | nothing(reason: Text)

// Its keys have no zones, so the floor is searched once whichever zones a request names.
type Offers = Map<Kind, Offer>

// Names the first of these that leaves a request with no place: the floor itself, its own zones,
// those reserved for others, the other booths, or its rivals.
pub fn of_request(layout: Layout, booth: Booth) -> Text {
  proved require layout.has_no_room_for(booth)

  var offers: Offers = Map()
  of_kind(layout, layout.hall.requests[booth].kind, layout.suitable[booth].value, edit offers)
    else rivals_are_near(layout, booth)
}

// Explains each request that has no place, in the file's order. A waiting list has few kinds of
// booth, so requests of one kind share a search.
pub fn of_all_unplaced(layout: Layout) -> List<(Booth, Text)> {
  proved require layout.turns_nobody_away_needlessly()

  var reasons = List<(Booth, Text)>(), offers: Offers = Map()
  var by_kind = Map<Kind, Text?>()
  for booth, request in layout.hall.requests {
    if layout.places[booth] is not none { continue }

    common = by_kind.get_or_insert_by(request.kind, () => {
      of_kind(layout, request.kind, layout.suitable[booth].value, edit offers)
    })

    reasons.push((booth, common else rivals_are_near(layout, booth)))
  }

  reasons
}

// Why no booth of this kind has a place, or none if one of its `suitable` places is free.
fn of_kind(layout: Layout, kind: Kind, suitable: [Rect], edit offers: Offers) -> Text? {
  if suitable.is_empty() { return hall_is_unsuitable(layout.hall, kind, edit offers) }
  if suitable.any(place => layout.occupant(place) is none) { return none }
  places_are_taken(layout, suitable)
}

fn hall_is_unsuitable(hall: Hall, kind: Kind, edit offers: Offers) -> Text {
  unzoned = kind.without_zones()
  offer = offers.get_or_insert_by(unzoned, () => {
    places = sites.without_zones(hall.floor, unzoned)
    if places.is_empty() {
      :nothing(floor_is_unsuitable(hall.floor, unzoned))
    } else {
      :places(places)
    }
  })

  match offer {
    :nothing(reason) => reason
    :places(places) => zones_rule_out(hall, kind.zones, places)
  }
}

// The zones allow none of `places` to a request that names `named`.
fn zones_rule_out(hall: Hall, named: [ZoneId], places: [Rect]) -> Text {
  inside = places.filter(place => hall.floor.missed_zone(named, place) is none)
  if inside.is_empty() {
    return "No place that suits it lies wholly in {zone_names(hall, named, "and")}."
  }

  barring = Set.of(inside.flat_map(place => hall.floor.barring_zones(named, place)))
  "Every place that suits it uses floor reserved for {zone_names(hall, barring.keys().sorted(), "or")}."
}

fn floor_is_unsuitable(floor: Floor, kind: Kind) -> Text {
  counts: List<SideCount> = [1, 2, 3, 4]
  possible = counts.filter(sides => {
    other = Kind { ..kind.without_zones(), opening: Opening { sides, or_more: false } }
    not sites.without_zones(floor, other).is_empty()
  })

  size = kind.shape.text()
  if possible.is_empty() {
    return "The hall has no clear {size} area with a whole side on an aisle."
  }

  noun = if possible == [1] { "side" } else { "sides" }
  "In this hall, a {size} booth can only have {in_words(possible.map(count => "{count}"), "or")} open {noun}."
}

fn places_are_taken(layout: Layout, suitable: [Rect]) -> Text {
  place = suitable.min_by(each => occupants(layout, each).size) else panic("some place is suitable")
  names = in_words(occupants(layout, place).map(booth => mention(layout.hall, booth)), "and")
  if suitable.size == 1 {
    return "The only place that suits it, {place.text()}, is taken by {names}."
  }

  "The {suitable.size.with_commas()} places that suit it are taken. "
    + "The least crowded, {place.text()}, is held by {names}."
}

fn occupants(layout: Layout, place: Rect) -> List<Booth> {
  var booths = List<Booth>()
  for y in place.top..place.bottom {
    for x in place.left..place.right {
      if layout.owner(x, y) is some(booth) { booths.push_unique(booth) }
    }
  }

  booths
}

fn rivals_are_near(layout: Layout, booth: Booth) -> Text {
  vacant = layout.suitable[booth].value.filter(place => layout.occupant(place) is none)
  var limits = List<Text>()
  for clearance in layout.clearances(booth).all {
    if vacant.any(place => clearance.bars(place)) {
      limits.push_unique("{clearance.distance} from {mention(layout.hall, clearance.rival)}")
    }
  }

  places = if vacant.size == 1 {
    "The only free place that suits it, {vacant[0].text()}, is"
  } else {
    "The {vacant.size.with_commas()} free places that suit it are"
  }

  "{places} too near a rival. It has to be at least {in_words(limits, "and")}."
}

fn mention(hall: Hall, booth: Booth) -> Text {
  request = hall.requests[booth]
  if request.confirmed is none { request.name } else { "{request.name} (confirmed)" }
}

// Names one zone or more, as in "Food and Power".
pub fn zone_names(hall: Hall, zones: [ZoneId], conjunction: Str) -> Text {
  in_words(zones.map(zone => hall.floor.zones[zone].name), conjunction)
}

// Joins one item or more, as in "a, b and c".
fn in_words(items: [Text], conjunction: Str) -> Text {
  last = items.last() else panic("a reason has something to list")
  if items.size == 1 { last } else { "{items[..items.size - 1].join(", ")} {conjunction} {last}" }
}

pub fn of_confirmation(hall: Hall, bad: BadConfirmation) -> Text {
  request = hall.requests[bad.booth]
  reason = match bad.objection {
    :wrong_size => "that isn't {request.kind.shape.text()}"
    :off_floor => "that's on an aisle or a column, or outside the hall"
    :wrong_opening(count) =>
      "that has {count.with_noun("open side")}, but it asks for {request.kind.opening.text()}"
    :outside_zone(zone) => "that isn't wholly in {hall.floor.zones[zone].name}"
    :reserved_for(zone) => "that uses floor reserved for {hall.floor.zones[zone].name}"
    :in_the_way(:overlaps(other)) => "that overlaps {hall.requests[other].name}"
    :in_the_way(:too_near(rival, distance)) =>
      "that's less than {distance} from {hall.requests[rival].name}"
  }

  "{request.name} can't stand where it's confirmed: {reason}"
}
