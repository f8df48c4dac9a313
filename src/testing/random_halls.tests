// Draws halls at random. The same seed and scale always give the same hall.
import random
import ../floor { Floor, Square, Zone }
import ../geometry { Rect, Shape }
import ../hall { Hall, Kind, Opening, Request, Separation, SideCount }
import ./model

// The most of each thing that a random hall has. A large one has room for two-letter columns,
// two-digit booth numbers and a `smallest` that spans many lanes.
pub table Scale | width: Int | height: Int | aisle_every: Int | side: Int | booths: Int | zones: Int
    | has_sponsors: Bool {
  small           | 10 | 8  | 4 | 3 | 6  | 0 | false
  large           | 32 | 20 | 7 | 6 | 14 | 0 | false
  small_zoned     | 10 | 8  | 4 | 3 | 6  | 3 | false
  large_zoned     | 32 | 20 | 7 | 6 | 14 | 5 | false
  small_sponsored | 10 | 8  | 4 | 3 | 6  | 0 | true
  small_with_both | 10 | 8  | 4 | 3 | 6  | 3 | true
  large_with_both | 32 | 20 | 7 | 6 | 14 | 5 | true
}

pub type SmallScale = Scale where it.is_small()

pub fn Scale.is_small(self) -> Bool { @width == Scale.small.width }

// A hall with some requests, which may have several rivals each and may be confirmed.
pub fn random_hall(seed: u64, scale: Scale) -> Hall {
  var rng = random.new(seed)
  floor = random_floor(edit rng, scale)
  count = 1 + rng.below(scale.booths)
  var requests = List<Request>(), separations = List<Separation>()
  for asker in 0..count {
    requests.push(random_request(edit rng, scale, "N{asker}", floor.rows.size + 4 + asker))
    for _ in 0..rng.below(4) {
      (rival, distance) = (rng.below(count + 1), 1 + rng.below(scale.width / 2))
      if rival < count and rival != asker {
        separations.push(Separation { asker, rival, distance })
      }
    }
  }

  var hall = Hall { floor, smallest: random_shape(edit rng, scale), requests, separations }
  add_zones(edit rng, edit hall, scale)
  thirds_confirmed = rng.below(3)
  for booth in 0..count {
    if rng.below(3) < thirds_confirmed { confirm_anywhere(edit rng, edit hall, booth) }
  }

  add_sponsors(edit rng, edit hall, scale)
  hall
}

// A small hall in which most requests would fit but for their rivals, as few of `random_hall`'s do.
pub fn hall_of_rivals(seed: u64, scale: SmallScale) -> Hall {
  var rng = random.new(seed)
  var hall = random_hall(seed, :small)
  (width, height) = (6 + rng.below(5), 3 + rng.below(4))
  aisle = rng.below(height)
  rows = List.filled_by(height, y => List.filled_by(width, _ => match rng.below(16) {
    0 | 1 => Square.blocked
    2 => Square.aisle
    else => if y == aisle { Square.aisle } else { Square.floor }
  }))

  hall.floor = Floor.of_rows(rows) else panic("the rows are of one length")
  for booth in 0..hall.requests.size {
    edit request = hall.requests[booth]
    request.kind.shape = Shape { width: 1 + rng.below(3), height: 1 + rng.below(2) }
    request.kind.opening = Opening { sides: 1, or_more: rng.below(2) == 0 }
    request.confirmed = none
  }

  add_zones(edit rng, edit hall, scale)
  if rng.below(3) == 0 {
    confirm_anywhere(edit rng, edit hall, rng.below(hall.requests.size))
  }

  add_sponsors(edit rng, edit hall, scale)
  hall
}

// Crossing aisles, with a few stray columns and aisle squares.
fn random_floor(edit rng: random.Rng, scale: Scale) -> Floor {
  (width, height) = (2 + rng.below(scale.width - 1), 2 + rng.below(scale.height - 1))
  aisle_columns = List.filled_by(width, _ => rng.below(scale.aisle_every) == 0)
  aisle_rows = List.filled_by(height, _ => rng.below(scale.aisle_every) == 0)
  rows = List.filled_by(height, y => List.filled_by(width, x => match rng.below(3 * scale.width) {
    0 => Square.blocked
    1 => Square.aisle
    else => if aisle_columns[x] or aisle_rows[y] { Square.aisle } else { Square.floor }
  }))

  Floor.of_rows(rows) else panic("the rows are of one length")
}

fn random_request(edit rng: random.Rng, scale: Scale, name: Str, line: Int) -> Request {
  counts: List<SideCount> = [1, 1, 1, 1, 2, 2, 3, 4]
  opening = Opening { sides: counts[rng.below(8)], or_more: rng.below(2) == 0 }
  kind = Kind { shape: random_shape(edit rng, scale), opening, zones: [] }
  Request { name, kind, is_sponsor: false, confirmed: none, line }
}

fn random_shape(edit rng: random.Rng, scale: Scale) -> Shape {
  Shape { width: 1 + rng.below(scale.side), height: 1 + rng.below(scale.side) }
}

// Each request names each zone one time in three.
fn add_zones(edit rng: random.Rng, edit hall: Hall, scale: Scale) {
  for _ in 0..scale.zones {
    id = hall.floor.zones.size
    zone = random_zone(edit rng, hall.floor, "Z{scale.zones - id}")
    if hall.floor.zones.any(other => model.clash(hall.floor, other, zone)) { continue }

    hall.floor.add_zone(zone) catch _ {
      panic("the zone is inside the hall, and clashes with none")
    }

    for edit request in hall.requests {
      if rng.below(3) == 0 { request.kind.zones.push(id) }
    }
  }
}

// Up to three rectangles, anywhere in the drawing. Large ones are likelier, so that booths fit.
pub fn random_zone(edit rng: random.Rng, floor: Floor, name: Str) -> Zone {
  rects = List.filled_by(1 + rng.below(3), _ => {
    (left, right) = random_span(edit rng, floor.width)
    (top, bottom) = random_span(edit rng, floor.rows.size)
    Rect { left, top, right, bottom }
  })

  Zone { name, rects, is_reserved: rng.below(2) == 0 }
}

fn random_span(edit rng: random.Rng, length: Size) -> (Size, Size) {
  size = 1 + max(rng.below(length), rng.below(length))
  start = rng.below(length - size + 1)
  (start, start + size)
}

fn confirm_anywhere(edit rng: random.Rng, edit hall: Hall, booth: Size) {
  places = model.valid_places(hall, model.confirmed_places(hall), booth)
  if not places.is_empty() {
    hall.requests[booth].confirmed = places[rng.below(places.size)]
  }
}

fn add_sponsors(edit rng: random.Rng, edit hall: Hall, scale: Scale) {
  if not scale.has_sponsors { return }
  for edit request in hall.requests { request.is_sponsor = rng.below(2) == 0 }
}
