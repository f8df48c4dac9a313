// A slow model of the rules and of the planner, which goes square by square. It shares only its
// data types with the program.
import ../floor { Floor, Zone }
import ../geometry { Rect, Shape }
import ../hall { Hall }

pub fn is_in_zone(zone: Zone, x: Int, y: Int) -> Bool {
  zone.rects.any(rect => is_inside(rect, x, y))
}

// Whether two zones reserve the same square of floor.
pub fn clash(floor: Floor, a: Zone, b: Zone) -> Bool {
  a.is_reserved and b.is_reserved and a.rects.any(rect => {
    squares(rect).any(((x, y)) => floor.rows[y][x] == :floor and is_in_zone(b, x, y))
  })
}

// The `smallest` of a file that doesn't give one.
pub fn default_smallest(hall: Hall) -> Shape {
  if hall.requests.is_empty() { return Shape { width: 2, height: 2 } }

  sides =
    hall.requests.map(request => [request.kind.shape.width, request.kind.shape.height].sorted())
  (short, long) = (sides.map(pair => pair[0]).sorted()[0], sides.map(pair => pair[1]).sorted()[0])
  Shape { width: if long < 2 { 2 } else { long }, height: if short < 2 { 2 } else { short } }
}

pub fn confirmed_places(hall: Hall) -> List<Rect?> {
  hall.requests.map(request => request.confirmed)
}

// The requests that aren't confirmed.
pub fn waiting(hall: Hall) -> List<Size> {
  var booths = List<Size>()
  for booth, request in hall.requests {
    if request.confirmed is none { booths.push(booth) }
  }

  booths
}

pub fn sponsors(hall: Hall, booths: [Size]) -> List<Size> {
  booths.filter(booth => hall.requests[booth].is_sponsor)
}

fn non_sponsors(hall: Hall, booths: [Size]) -> List<Size> {
  booths.filter(booth => not hall.requests[booth].is_sponsor)
}

// Every rectangle of free floor.
pub fn free_rects(hall: Hall, places: [Rect?]) -> List<Rect> {
  var rects = List<Rect>()
  for top in 0..hall.floor.rows.size {
    for left in 0..hall.floor.width {
      for bottom in top + 1..=hall.floor.rows.size {
        for right in left + 1..=hall.floor.width {
          if not is_free(hall, places, Rect { left: right - 1, top, right, bottom }) { break }
          rects.push(Rect { left, top, right, bottom })
        }
      }
    }
  }

  rects
}

pub fn squares(rect: Rect) -> List<(Int, Int)> {
  var all = List<(Int, Int)>()
  for y in rect.top..rect.bottom {
    for x in rect.left..rect.right { all.push((x, y)) }
  }

  all
}

fn is_inside(rect: Rect, x: Int, y: Int) -> Bool {
  rect.left <= x < rect.right and rect.top <= y < rect.bottom
}

pub fn owner(places: [Rect?], x: Int, y: Int) -> Size? {
  places.find_where(place => place is some(rect) and is_inside(rect, x, y))
}

pub fn is_free(hall: Hall, places: [Rect?], rect: Rect) -> Bool {
  for y in rect.top..rect.bottom {
    for x in rect.left..rect.right {
      if hall.floor.rows[y][x] != :floor or owner(places, x, y) is not none { return false }
    }
  }

  true
}

const steps = [(0, -1), (1, 0), (0, 1), (-1, 0)]

// Where a step in one direction can land that leaves the booth.
pub fn squares_beside(rect: Rect, dx: Int, dy: Int) -> List<(Int, Int)> {
  squares(rect).map(((x, y)) => (x + dx, y + dy)).filter(((x, y)) => not is_inside(rect, x, y))
}

pub fn is_aisle(hall: Hall, x: Int, y: Int) -> Bool {
  hall.floor.rows.get(y)?.get(x) is some(:aisle)
}

// A side is open if every step out of the booth in its direction lands on an aisle.
pub fn open_sides(hall: Hall, rect: Rect) -> Int {
  steps.count(((dx, dy)) => squares_beside(rect, dx, dy).all(((x, y)) => is_aisle(hall, x, y)))
}

pub fn usable_squares(hall: Hall, places: [Rect?]) -> Set<(Int, Int)> {
  (a, b) = (hall.smallest.width, hall.smallest.height)
  var usable = Set<(Int, Int)>()
  for rect in free_rects(hall, places) {
    (width, height) = (rect.right - rect.left, rect.bottom - rect.top)
    is_large_enough = (width >= a and height >= b) or (width >= b and height >= a)
    if is_large_enough and open_sides(hall, rect) > 0 and not straddles(hall, rect) {
      usable.extend(squares(rect))
    }
  }

  usable
}

fn straddles(hall: Hall, rect: Rect) -> Bool {
  hall.floor.zones.any(zone => uses_reserved(zone, rect) and not lies_in(zone, rect))
}

// The square of the shortest distance between two corners of the booths' squares.
fn distance_squared(a: Rect, b: Rect) -> Int {
  var nearest = Int.max_value()
  for (x1, y1) in squares(Rect { ..a, right: a.right + 1, bottom: a.bottom + 1 }) {
    for (x2, y2) in squares(Rect { ..b, right: b.right + 1, bottom: b.bottom + 1 }) {
      nearest = min(nearest, (x1 - x2).pow(2) + (y1 - y2).pow(2))
    }
  }

  nearest
}

fn rects_of_shape(hall: Hall, shape: Shape) -> List<Rect> {
  var rects = Set<Rect>()
  for (width, height) in [(shape.width, shape.height), (shape.height, shape.width)] {
    for bottom in height..=hall.floor.rows.size {
      for right in width..=hall.floor.width {
        rects.add(Rect { left: right - width, top: bottom - height, right, bottom })
      }
    }
  }

  rects.keys()
}

pub fn lies_in(zone: Zone, rect: Rect) -> Bool {
  squares(rect).all(((x, y)) => is_in_zone(zone, x, y))
}

fn uses_reserved(zone: Zone, rect: Rect) -> Bool {
  zone.is_reserved and squares(rect).any(((x, y)) => is_in_zone(zone, x, y))
}

pub fn lies_in_its_zones(hall: Hall, booth: Size, rect: Rect) -> Bool {
  hall.requests[booth].kind.zones.all(id => lies_in(hall.floor.zones[id], rect))
}

pub fn is_barred_by(hall: Hall, id: Size, booth: Size, rect: Rect) -> Bool {
  uses_reserved(hall.floor.zones[id], rect) and not hall.requests[booth].kind.zones.has(id)
}

// Where a booth could stand, given the places of all the others.
pub fn valid_places(hall: Hall, places: [Rect?], booth: Size) -> List<Rect> {
  places_without_zones(hall, places, booth).filter(rect => {
    lies_in_its_zones(hall, booth, rect)
      and every id in 0..hall.floor.zones.size { not is_barred_by(hall, id, booth, rect) }
  })
}

pub fn places_without_zones(hall: Hall, places: [Rect?], booth: Size) -> List<Rect> {
  request = hall.requests[booth]
  var others = copy places
  others[booth] = none
  rects_of_shape(hall, request.kind.shape).filter(rect => {
    if not is_free(hall, others, rect) { return false }

    spare_sides = open_sides(hall, rect) - request.kind.opening.sides
    if spare_sides < 0 or (spare_sides > 0 and not request.kind.opening.or_more) { return false }

    var after = copy others
    after[booth] = rect
    hall.separations.all(separation => match (after[separation.asker], after[separation.rival]) {
      (some(a), some(b)) => distance_squared(a, b) >= separation.distance.pow(2)
      else => true
    })
  })
}

pub fn booked(places: [Rect?]) -> Int {
  places.sum(place => if place is some(rect) { squares(rect).size } else { 0 })
}

// How many steps out of a booth land on free floor.
fn exposed(hall: Hall, places: [Rect?], rect: Rect) -> Int {
  steps.sum(((dx, dy)) => squares_beside(rect, dx, dy).count(((x, y)) => {
    hall.floor.rows.get(y)?.get(x) is some(:floor) and owner(places, x, y) is none
  }))
}

// A request's places, best first, with ties settled as NOTES.md says.
pub fn ranking(hall: Hall, places: [Rect?], booth: Size) -> List<Rect> {
  scored = valid_places(hall, places, booth).map(rect => {
    left = usable_squares(hall, places + [some(rect)]).size
    (sides, outline) = (open_sides(hall, rect), exposed(hall, places, rect))
    (rect, (-left, sides, outline, rect.top, rect.left, rect.bottom))
  })

  scored.sorted_by(((_, score)) => score).map(((rect, _)) => rect)
}

// The rivals of a booth that have a place and aren't confirmed, in the file's order.
pub fn movable_rivals(hall: Hall, places: [Rect?], booth: Size) -> List<Size> {
  waiting(hall).filter(other => {
    places[other] is not none and hall.separations.any(each => {
      (each.asker, each.rival) == (booth, other) or (each.asker, each.rival) == (other, booth)
    })
  })
}

pub fn with_place(places: [Rect?], booth: Size, place: Rect?) -> List<Rect?> {
  var changed = copy places
  changed[booth] = place
  changed
}

// The plan that README.md describes.
pub fn plan(hall: Hall) -> List<Rect?> { move_sponsors(hall, plan_around_sponsors(hall)) }

// The plan in which every sponsor keeps its choice.
pub fn plan_around_sponsors(hall: Hall) -> List<Rect?> {
  var places = best_try(hall)
  loop {
    before = copy places
    for booth in non_sponsors(hall, waiting(hall)).filter(each => before[each] is none) {
      places = let_in(hall, places, booth, non_sponsors(hall, movable_rivals(hall, places, booth)))
    }

    if places == before { return places }
  }
}

fn move_sponsors(hall: Hall, around: [Rect?]) -> List<Rect?> {
  var places = copy around
  loop {
    before = copy places
    out = waiting(hall).filter(each => before[each] is none)
    queue = sponsors(hall, out) + non_sponsors(hall, out)
    for at, booth in queue {
      passed_over = sponsors(hall, queue[..at]).filter(each => places[each] is none)
      if passed_over.any(each => valid_places(hall, places, each) != []) { break }

      rivals = movable_rivals(hall, places, booth)
      places = let_in(hall, places, booth, non_sponsors(hall, rivals) + sponsors(hall, rivals))
    }

    if places == before { return places }
  }
}

fn let_in(hall: Hall, places: [Rect?], booth: Size, rivals: [Size]) -> List<Rect?> {
  if ranking(hall, places, booth).first() is some(best) { return with_place(places, booth, best) }

  for rival in rivals {
    remaining = with_place(places, rival, none)
    for place in ranking(hall, remaining, booth) {
      after = with_place(remaining, booth, place)
      if ranking(hall, after, rival).first() is some(best) { return with_place(after, rival, best) }
    }
  }

  copy places
}

// Each sponsor has the place that would rank first if the sponsors before it were confirmed.
pub fn sponsors_choices(hall: Hall) -> List<Rect?> {
  var places = confirmed_places(hall)
  for booth in sponsors(hall, waiting(hall)) {
    places[booth] = ranking(hall, places, booth).first()
  }

  places
}

// The plan before any booth is moved.
pub fn best_try(hall: Hall) -> List<Rect?> {
  chosen = sponsors_choices(hall)
  others = non_sponsors(hall, waiting(hall))
  var order = others.sorted_by(booth => (valid_places(hall, chosen, booth).size, booth))
  var best = copy chosen
  loop {
    var places = copy chosen
    for booth in order { places[booth] = ranking(hall, places, booth).first() }
    if booked(places) <= booked(best) { return best }
    best = places
    order =
      order.filter(booth => best[booth] is none) + order.filter(booth => best[booth] is not none)
  }
}
