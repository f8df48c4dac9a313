// Small random halls, and a slow model of the rules that goes square by square. The model shares
// only its data types with the program.
import random
import ./geometry { Rect }
import ./hall { Hall }

// The file of a hall with crossing aisles, a few stray columns and aisle squares, and some
// requests.
pub fn random_hall(seed: u64) -> Text {
  var rng = random.new(seed)
  (width, height) = (2 + rng.below(9), 2 + rng.below(7))
  aisle_columns = List.filled_by(width, _ => rng.below(4) == 0)
  aisle_rows = List.filled_by(height, _ => rng.below(4) == 0)
  var text = "smallest {1 + rng.below(3)}x{1 + rng.below(3)}\nfloor\n"
  for y in 0..height {
    for x in 0..width {
      text.add(match rng.below(30) {
        0 => "#"
        1 => "="
        else => if aisle_columns[x] or aisle_rows[y] { "=" } else { "." }
      })
    }

    text.add("\n")
  }

  text.add("end\n")
  count = 1 + rng.below(6)
  for booth in 0..count {
    sides = [1, 1, 1, 1, 2, 2, 3, 4][rng.below(8)]
    or_more = if rng.below(2) == 0 { "+" } else { "" }
    text.add("booth N{booth}; {1 + rng.below(3)}x{1 + rng.below(3)}; open {sides}{or_more}")
    rival = rng.below(2 * count)
    if rival < count and rival != booth { text.add("; {1 + rng.below(5)} from N{rival}") }
    text.add("\n")
  }

  text
}

pub fn all_rects(hall: Hall) -> List<Rect> {
  var rects = List<Rect>()
  for top in 0..hall.floor.rows.size {
    for left in 0..hall.floor.width {
      for bottom in top + 1..=hall.floor.rows.size {
        for right in left + 1..=hall.floor.width { rects.push(Rect { left, top, right, bottom }) }
      }
    }
  }

  rects
}

pub fn squares(rect: Rect) -> List<(Int, Int)> {
  var all = List<(Int, Int)>()
  for y in rect.top..rect.bottom {
    for x in rect.left..rect.right { all.push((x, y)) }
  }

  all
}

fn is_inside(rect: Rect, x: Int, y: Int) -> Bool {
  rect.left <= x < rect.right and rect.top <= y < rect.bottom
}

pub fn is_free(hall: Hall, places: [Rect?], rect: Rect) -> Bool {
  for y in rect.top..rect.bottom {
    for x in rect.left..rect.right {
      if hall.floor.rows[y][x] != :floor { return false }
      if places.any(place => place is some(other) and is_inside(other, x, y)) { return false }
    }
  }

  true
}

// A side is open if every step out of the booth in its direction lands on an aisle.
pub fn open_sides(hall: Hall, rect: Rect) -> Int {
  [(0, -1), (1, 0), (0, 1), (-1, 0)].count(((dx, dy)) => squares(rect).all(((x, y)) => {
    is_inside(rect, x + dx, y + dy) or hall.floor.rows.get(y + dy)?.get(x + dx) is some(:aisle)
  }))
}

pub fn usable_squares(hall: Hall, places: [Rect?]) -> Set<(Int, Int)> {
  (a, b) = (hall.smallest.width, hall.smallest.height)
  var usable = Set<(Int, Int)>()
  for rect in all_rects(hall) {
    (width, height) = (rect.right - rect.left, rect.bottom - rect.top)
    is_large_enough = (width >= a and height >= b) or (width >= b and height >= a)
    if is_large_enough and is_free(hall, places, rect) and open_sides(hall, rect) > 0 {
      usable.extend(squares(rect))
    }
  }

  usable
}

// The square of the shortest distance between two corners of the booths' squares.
fn distance_squared(a: Rect, b: Rect) -> Int {
  var nearest = Int.max_value()
  for (x1, y1) in squares(Rect { ..a, right: a.right + 1, bottom: a.bottom + 1 }) {
    for (x2, y2) in squares(Rect { ..b, right: b.right + 1, bottom: b.bottom + 1 }) {
      nearest = min(nearest, (x1 - x2).pow(2) + (y1 - y2).pow(2))
    }
  }

  nearest
}

// Where a booth could stand, given the places of all the others.
pub fn valid_places(hall: Hall, places: [Rect?], booth: Size) -> List<Rect> {
  request = hall.requests[booth]
  var others = copy places
  others[booth] = none
  all_rects(hall).filter(rect => {
    size = [rect.right - rect.left, rect.bottom - rect.top].sorted()
    if size != [request.shape.width, request.shape.height].sorted() { return false }
    if not is_free(hall, others, rect) { return false }

    spare_sides = open_sides(hall, rect) - request.opening.sides
    if spare_sides < 0 or (spare_sides > 0 and not request.opening.or_more) { return false }

    var after = copy others
    after[booth] = rect
    hall.separations.all(separation => match (after[separation.asker], after[separation.rival]) {
      (some(a), some(b)) => distance_squared(a, b) >= separation.distance.pow(2)
      else => true
    })
  })
}
