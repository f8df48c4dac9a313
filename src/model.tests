// Random halls, and a slow model of the rules that goes square by square. The model shares only its
// data types with the program.
import random
import ./floor { Floor, Square, Zone }
import ./geometry { Rect, Shape }
import ./hall { Hall, Opening, Request, Separation, SideCount }

// The most of each thing that a random hall has. A large one has room for two-letter columns,
// two-digit booth numbers and a `smallest` that spans many lanes.
pub table Scale | width: Int | height: Int | aisle_every: Int | side: Int | booths: Int | zones: Int
    | has_sponsors: Bool {
  small           | 10 | 8  | 4 | 3 | 6  | 0 | false
  large           | 32 | 20 | 7 | 6 | 14 | 0 | false
  small_zoned     | 10 | 8  | 4 | 3 | 6  | 3 | false
  large_zoned     | 32 | 20 | 7 | 6 | 14 | 5 | false
  small_sponsored | 10 | 8  | 4 | 3 | 6  | 0 | true
  small_with_both | 10 | 8  | 4 | 3 | 6  | 3 | true
  large_with_both | 32 | 20 | 7 | 6 | 14 | 5 | true
}

pub type SmallScale = Scale where it.is_small()

pub fn Scale.is_small(self) -> Bool { @width == Scale.small.width }

// A hall with some requests, which may have several rivals each and may be confirmed.
pub fn random_hall(seed: u64, scale: Scale) -> Hall {
  var rng = random.new(seed)
  floor = random_floor(edit rng, scale)
  count = 1 + rng.below(scale.booths)
  var requests = List<Request>(), separations = List<Separation>()
  for asker in 0..count {
    requests.push(random_request(edit rng, scale, "N{asker}", floor.rows.size + 4 + asker))
    for _ in 0..rng.below(4) {
      (rival, distance) = (rng.below(count + 1), 1 + rng.below(scale.width / 2))
      if rival < count and rival != asker {
        separations.push(Separation { asker, rival, distance })
      }
    }
  }

  var hall = Hall { floor, smallest: random_shape(edit rng, scale), requests, separations }
  add_zones(edit rng, edit hall, scale)
  thirds_confirmed = rng.below(3)
  for booth in 0..count {
    if rng.below(3) < thirds_confirmed { confirm_anywhere(edit rng, edit hall, booth) }
  }

  add_sponsors(edit rng, edit hall, scale)
  hall
}

// A small hall in which most requests would fit but for their rivals, as few of `random_hall`'s do.
pub fn hall_of_rivals(seed: u64, scale: SmallScale) -> Hall {
  var rng = random.new(seed)
  var hall = random_hall(seed, :small)
  (width, height) = (6 + rng.below(5), 3 + rng.below(4))
  aisle = rng.below(height)
  rows = List.filled_by(height, y => List.filled_by(width, _ => match rng.below(16) {
    0 | 1 => Square.blocked
    2 => Square.aisle
    else => if y == aisle { Square.aisle } else { Square.floor }
  }))

  hall.floor = Floor.of_rows(rows) else panic("the rows are of one length")
  for booth in 0..hall.requests.size {
    edit request = hall.requests[booth]
    request.shape = Shape { width: 1 + rng.below(3), height: 1 + rng.below(2) }
    request.opening = Opening { sides: 1, or_more: rng.below(2) == 0 }
    request.confirmed = none
  }

  add_zones(edit rng, edit hall, scale)
  if rng.below(3) == 0 {
    confirm_anywhere(edit rng, edit hall, rng.below(hall.requests.size))
  }

  add_sponsors(edit rng, edit hall, scale)
  hall
}

fn add_sponsors(edit rng: random.Rng, edit hall: Hall, scale: Scale) {
  if not scale.has_sponsors { return }
  for edit request in hall.requests { request.is_sponsor = rng.below(2) == 0 }
}

// Each request names each zone one time in three.
fn add_zones(edit rng: random.Rng, edit hall: Hall, scale: Scale) {
  for _ in 0..scale.zones {
    id = hall.floor.zones.size
    zone = random_zone(edit rng, hall.floor, "Z{scale.zones - id}")
    if hall.floor.zones.any(other => clash(hall.floor, other, zone)) { continue }

    hall.floor.add_zone(zone) catch _ {
      panic("the zone is inside the hall, and clashes with none")
    }

    for edit request in hall.requests {
      if rng.below(3) == 0 { request.zones.push(id) }
    }
  }
}

fn confirm_anywhere(edit rng: random.Rng, edit hall: Hall, booth: Size) {
  places = valid_places(hall, confirmed_places(hall), booth)
  if not places.is_empty() {
    hall.requests[booth].confirmed = places[rng.below(places.size)]
  }
}

// Crossing aisles, with a few stray columns and aisle squares.
fn random_floor(edit rng: random.Rng, scale: Scale) -> Floor {
  (width, height) = (2 + rng.below(scale.width - 1), 2 + rng.below(scale.height - 1))
  aisle_columns = List.filled_by(width, _ => rng.below(scale.aisle_every) == 0)
  aisle_rows = List.filled_by(height, _ => rng.below(scale.aisle_every) == 0)
  rows = List.filled_by(height, y => List.filled_by(width, x => match rng.below(3 * scale.width) {
    0 => Square.blocked
    1 => Square.aisle
    else => if aisle_columns[x] or aisle_rows[y] { Square.aisle } else { Square.floor }
  }))

  Floor.of_rows(rows) else panic("the rows are of one length")
}

// Up to three rectangles, anywhere in the drawing. Large ones are likelier, so that booths fit.
pub fn random_zone(edit rng: random.Rng, floor: Floor, name: Str) -> Zone {
  rects = List.filled_by(1 + rng.below(3), _ => {
    (left, right) = random_span(edit rng, floor.width)
    (top, bottom) = random_span(edit rng, floor.rows.size)
    Rect { left, top, right, bottom }
  })

  Zone { name, rects, is_reserved: rng.below(2) == 0 }
}

fn random_span(edit rng: random.Rng, length: Size) -> (Size, Size) {
  size = 1 + max(rng.below(length), rng.below(length))
  start = rng.below(length - size + 1)
  (start, start + size)
}

pub fn is_in_zone(zone: Zone, x: Int, y: Int) -> Bool {
  zone.rects.any(rect => is_inside(rect, x, y))
}

// Whether two zones reserve the same square of floor.
pub fn clash(floor: Floor, a: Zone, b: Zone) -> Bool {
  a.is_reserved and b.is_reserved and a.rects.any(rect => {
    squares(rect).any(((x, y)) => floor.rows[y][x] == :floor and is_in_zone(b, x, y))
  })
}

fn random_shape(edit rng: random.Rng, scale: Scale) -> Shape {
  Shape { width: 1 + rng.below(scale.side), height: 1 + rng.below(scale.side) }
}

fn random_request(edit rng: random.Rng, scale: Scale, name: Str, line: Int) -> Request {
  counts: List<SideCount> = [1, 1, 1, 1, 2, 2, 3, 4]
  opening = Opening { sides: counts[rng.below(8)], or_more: rng.below(2) == 0 }
  shape = random_shape(edit rng, scale)
  Request { name, shape, opening, zones: [], is_sponsor: false, confirmed: none, line }
}

// The `smallest` of a file that doesn't give one.
pub fn default_smallest(hall: Hall) -> Shape {
  if hall.requests.is_empty() { return Shape { width: 2, height: 2 } }

  sides = hall.requests.map(request => [request.shape.width, request.shape.height].sorted())
  (short, long) = (sides.map(pair => pair[0]).sorted()[0], sides.map(pair => pair[1]).sorted()[0])
  Shape { width: if long < 2 { 2 } else { long }, height: if short < 2 { 2 } else { short } }
}

// Writes a hall in the format that README.md gives.
pub fn file_of(hall: Hall) -> Text {
  var text = "smallest {hall.smallest.width}x{hall.smallest.height}\nfloor\n"
  for row in hall.floor.rows { text.add("{row.map(square => symbol(square)).join("")}\n") }
  text.add("end\n")
  for booth, request in hall.requests {
    Request { name, shape, opening, confirmed, .. } = request
    text.add("booth {name}; {shape.width}x{shape.height}; open {opening.sides}")
    if opening.or_more { text.add("+") }
    if request.is_sponsor { text.add("; sponsor") }
    for Separation { asker, rival, distance } in hall.separations {
      if asker == booth { text.add("; {distance} from {hall.requests[rival].name}") }
    }

    for zone in reverse request.zones { text.add("; in {hall.floor.zones[zone].name}") }
    if confirmed is some(place) { text.add("; at {place_name(place)}") }
    text.add("\n")
  }

  for zone in hall.floor.zones { text.add(zone_line(zone)) }
  text
}

pub fn zone_line(zone: Zone) -> Text {
  rects = zone.rects.map(rect => place_name(rect)).join("; ")
  "zone {zone.name}; {rects}{if zone.is_reserved { "; reserved" } else { "" }}\n"
}

pub table symbol(square: Square) -> Str {
  :floor   => "."
  :aisle   => "="
  :blocked => "#"
}

pub fn column_name(x: Int) -> Text {
  letters = "ABCDEFGHIJKLMNOPQRSTUVWXYZ"
  if x < 26 { copy letters[x..x + 1] } else { "A{letters[x - 26..x - 25]}" }
}

pub fn place_name(place: Rect) -> Text {
  "{column_name(place.left)}{place.top + 1}:{column_name(place.right - 1)}{place.bottom}"
}

pub fn confirmed_places(hall: Hall) -> List<Rect?> {
  hall.requests.map(request => request.confirmed)
}

// The requests that aren't confirmed.
pub fn waiting(hall: Hall) -> List<Size> {
  var booths = List<Size>()
  for booth, request in hall.requests {
    if request.confirmed is none { booths.push(booth) }
  }

  booths
}

pub fn sponsors(hall: Hall, booths: [Size]) -> List<Size> {
  booths.filter(booth => hall.requests[booth].is_sponsor)
}

fn non_sponsors(hall: Hall, booths: [Size]) -> List<Size> {
  booths.filter(booth => not hall.requests[booth].is_sponsor)
}

// Every rectangle of free floor.
pub fn free_rects(hall: Hall, places: [Rect?]) -> List<Rect> {
  var rects = List<Rect>()
  for top in 0..hall.floor.rows.size {
    for left in 0..hall.floor.width {
      for bottom in top + 1..=hall.floor.rows.size {
        for right in left + 1..=hall.floor.width {
          if not is_free(hall, places, Rect { left: right - 1, top, right, bottom }) { break }
          rects.push(Rect { left, top, right, bottom })
        }
      }
    }
  }

  rects
}

pub fn squares(rect: Rect) -> List<(Int, Int)> {
  var all = List<(Int, Int)>()
  for y in rect.top..rect.bottom {
    for x in rect.left..rect.right { all.push((x, y)) }
  }

  all
}

fn is_inside(rect: Rect, x: Int, y: Int) -> Bool {
  rect.left <= x < rect.right and rect.top <= y < rect.bottom
}

pub fn owner(places: [Rect?], x: Int, y: Int) -> Size? {
  places.find_where(place => place is some(rect) and is_inside(rect, x, y))
}

pub fn is_free(hall: Hall, places: [Rect?], rect: Rect) -> Bool {
  for y in rect.top..rect.bottom {
    for x in rect.left..rect.right {
      if hall.floor.rows[y][x] != :floor or owner(places, x, y) is not none { return false }
    }
  }

  true
}

const steps = [(0, -1), (1, 0), (0, 1), (-1, 0)]

// Where a step in one direction can land that leaves the booth.
pub fn squares_beside(rect: Rect, dx: Int, dy: Int) -> List<(Int, Int)> {
  squares(rect).map(((x, y)) => (x + dx, y + dy)).filter(((x, y)) => not is_inside(rect, x, y))
}

pub fn is_aisle(hall: Hall, x: Int, y: Int) -> Bool {
  hall.floor.rows.get(y)?.get(x) is some(:aisle)
}

// A side is open if every step out of the booth in its direction lands on an aisle.
pub fn open_sides(hall: Hall, rect: Rect) -> Int {
  steps.count(((dx, dy)) => squares_beside(rect, dx, dy).all(((x, y)) => is_aisle(hall, x, y)))
}

pub fn usable_squares(hall: Hall, places: [Rect?]) -> Set<(Int, Int)> {
  (a, b) = (hall.smallest.width, hall.smallest.height)
  var usable = Set<(Int, Int)>()
  for rect in free_rects(hall, places) {
    (width, height) = (rect.right - rect.left, rect.bottom - rect.top)
    is_large_enough = (width >= a and height >= b) or (width >= b and height >= a)
    if is_large_enough and open_sides(hall, rect) > 0 and not straddles(hall, rect) {
      usable.extend(squares(rect))
    }
  }

  usable
}

fn straddles(hall: Hall, rect: Rect) -> Bool {
  hall.floor.zones.any(zone => uses_reserved(zone, rect) and not lies_in(zone, rect))
}

// The square of the shortest distance between two corners of the booths' squares.
fn distance_squared(a: Rect, b: Rect) -> Int {
  var nearest = Int.max_value()
  for (x1, y1) in squares(Rect { ..a, right: a.right + 1, bottom: a.bottom + 1 }) {
    for (x2, y2) in squares(Rect { ..b, right: b.right + 1, bottom: b.bottom + 1 }) {
      nearest = min(nearest, (x1 - x2).pow(2) + (y1 - y2).pow(2))
    }
  }

  nearest
}

fn rects_of_shape(hall: Hall, shape: Shape) -> List<Rect> {
  var rects = Set<Rect>()
  for (width, height) in [(shape.width, shape.height), (shape.height, shape.width)] {
    for bottom in height..=hall.floor.rows.size {
      for right in width..=hall.floor.width {
        rects.add(Rect { left: right - width, top: bottom - height, right, bottom })
      }
    }
  }

  rects.keys()
}

pub fn lies_in(zone: Zone, rect: Rect) -> Bool {
  squares(rect).all(((x, y)) => is_in_zone(zone, x, y))
}

fn uses_reserved(zone: Zone, rect: Rect) -> Bool {
  zone.is_reserved and squares(rect).any(((x, y)) => is_in_zone(zone, x, y))
}

pub fn lies_in_its_zones(hall: Hall, booth: Size, rect: Rect) -> Bool {
  hall.requests[booth].zones.all(id => lies_in(hall.floor.zones[id], rect))
}

pub fn is_barred_by(hall: Hall, id: Size, booth: Size, rect: Rect) -> Bool {
  uses_reserved(hall.floor.zones[id], rect) and not hall.requests[booth].zones.has(id)
}

// Where a booth could stand, given the places of all the others.
pub fn valid_places(hall: Hall, places: [Rect?], booth: Size) -> List<Rect> {
  places_without_zones(hall, places, booth).filter(rect => {
    lies_in_its_zones(hall, booth, rect)
      and every id in 0..hall.floor.zones.size { not is_barred_by(hall, id, booth, rect) }
  })
}

pub fn places_without_zones(hall: Hall, places: [Rect?], booth: Size) -> List<Rect> {
  request = hall.requests[booth]
  var others = copy places
  others[booth] = none
  rects_of_shape(hall, request.shape).filter(rect => {
    if not is_free(hall, others, rect) { return false }

    spare_sides = open_sides(hall, rect) - request.opening.sides
    if spare_sides < 0 or (spare_sides > 0 and not request.opening.or_more) { return false }

    var after = copy others
    after[booth] = rect
    hall.separations.all(separation => match (after[separation.asker], after[separation.rival]) {
      (some(a), some(b)) => distance_squared(a, b) >= separation.distance.pow(2)
      else => true
    })
  })
}

pub fn booked(places: [Rect?]) -> Int {
  places.sum(place => if place is some(rect) { squares(rect).size } else { 0 })
}

// How many steps out of a booth land on free floor.
fn exposed(hall: Hall, places: [Rect?], rect: Rect) -> Int {
  steps.sum(((dx, dy)) => squares_beside(rect, dx, dy).count(((x, y)) => {
    hall.floor.rows.get(y)?.get(x) is some(:floor) and owner(places, x, y) is none
  }))
}

// A request's places, best first, with ties settled as NOTES.md says.
pub fn ranking(hall: Hall, places: [Rect?], booth: Size) -> List<Rect> {
  scored = valid_places(hall, places, booth).map(rect => {
    left = usable_squares(hall, places + [some(rect)]).size
    (sides, outline) = (open_sides(hall, rect), exposed(hall, places, rect))
    (rect, (-left, sides, outline, rect.top, rect.left, rect.bottom))
  })

  scored.sorted_by(((_, score)) => score).map(((rect, _)) => rect)
}

// The rivals of a booth that have a place and aren't confirmed, in the file's order.
pub fn movable_rivals(hall: Hall, places: [Rect?], booth: Size) -> List<Size> {
  waiting(hall).filter(other => {
    places[other] is not none and hall.separations.any(each => {
      (each.asker, each.rival) == (booth, other) or (each.asker, each.rival) == (other, booth)
    })
  })
}

pub fn with_place(places: [Rect?], booth: Size, place: Rect?) -> List<Rect?> {
  var changed = copy places
  changed[booth] = place
  changed
}

// The plan that README.md describes.
pub fn plan(hall: Hall) -> List<Rect?> { move_sponsors(hall, plan_around_sponsors(hall)) }

// The plan in which every sponsor keeps its choice.
pub fn plan_around_sponsors(hall: Hall) -> List<Rect?> {
  var places = best_try(hall)
  loop {
    before = copy places
    for booth in non_sponsors(hall, waiting(hall)).filter(each => before[each] is none) {
      places = let_in(hall, places, booth, non_sponsors(hall, movable_rivals(hall, places, booth)))
    }

    if places == before { return places }
  }
}

fn move_sponsors(hall: Hall, around: [Rect?]) -> List<Rect?> {
  var places = copy around
  loop {
    before = copy places
    out = waiting(hall).filter(each => before[each] is none)
    queue = sponsors(hall, out) + non_sponsors(hall, out)
    for at, booth in queue {
      passed_over = sponsors(hall, queue[..at]).filter(each => places[each] is none)
      if passed_over.any(each => valid_places(hall, places, each) != []) { break }

      rivals = movable_rivals(hall, places, booth)
      places = let_in(hall, places, booth, non_sponsors(hall, rivals) + sponsors(hall, rivals))
    }

    if places == before { return places }
  }
}

fn let_in(hall: Hall, places: [Rect?], booth: Size, rivals: [Size]) -> List<Rect?> {
  if ranking(hall, places, booth).first() is some(best) { return with_place(places, booth, best) }

  for rival in rivals {
    remaining = with_place(places, rival, none)
    for place in ranking(hall, remaining, booth) {
      after = with_place(remaining, booth, place)
      if ranking(hall, after, rival).first() is some(best) { return with_place(after, rival, best) }
    }
  }

  copy places
}

// Each sponsor has the place that would rank first if the sponsors before it were confirmed.
pub fn sponsors_choices(hall: Hall) -> List<Rect?> {
  var places = confirmed_places(hall)
  for booth in sponsors(hall, waiting(hall)) {
    places[booth] = ranking(hall, places, booth).first()
  }

  places
}

// The plan before any booth is moved.
pub fn best_try(hall: Hall) -> List<Rect?> {
  chosen = sponsors_choices(hall)
  others = non_sponsors(hall, waiting(hall))
  var order = others.sorted_by(booth => (valid_places(hall, chosen, booth).size, booth))
  var best = copy chosen
  loop {
    var places = copy chosen
    for booth in order { places[booth] = ranking(hall, places, booth).first() }
    if booked(places) <= booked(best) { return best }
    best = places
    order =
      order.filter(booth => best[booth] is none) + order.filter(booth => best[booth] is not none)
  }
}
