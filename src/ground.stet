// What "usable" means, square by square. This is only for claims, and knows nothing about lanes.
import ./floor { Floor, Side }
import ./geometry { Rect, Shape }

// A hall's floor, with some booths on it.
pub spec data Ground { floor: Floor, smallest: Shape, places: List<Rect?> }

pub spec fn Ground.adding(self, place: Rect) -> Ground {
  Ground { ..self, places: @places + [some(place)] }
}

pub spec fn is_taken(places: [Rect?], x: Int, y: Int) -> Bool {
  any place in places { place is some(rect) and rect.covers(x, y) }
}

// Whether the same squares of the same hall are taken, in whatever order they were.
pub spec fn Ground.is_like(self, other: Ground) -> Bool {
  identical(@floor, other.floor)
    and @smallest == other.smallest
    and every x: Int, y: Int { is_taken(@places, x, y) == is_taken(other.places, x, y) }
}

pub spec fn Ground.is_large_enough(self, booth: Rect) -> Bool {
  (width, height) = (booth.right - booth.left, booth.bottom - booth.top)
  (width >= @smallest.width and height >= @smallest.height)
    or (width >= @smallest.height and height >= @smallest.width)
}

// Whether a booth that's worth renting out could still stand at `booth`.
pub spec fn Ground.has_room_for(self, booth: Rect) -> Bool {
  @is_large_enough(booth) and @floor.is_all_floor(booth) and every x: Int, y: Int {
    if booth.covers(x, y) { not is_taken(@places, x, y) }
  }
}

pub spec fn Ground.is_usable(self, x: Int, y: Int) -> Bool {
  any booth: Rect {
    booth.covers(x, y) and @has_room_for(booth) and @floor.sides_on_aisles(booth) > 0
  }
}

pub spec fn Ground.is_usable_from(self, side: Side, x: Int, y: Int) -> Bool {
  any booth: Rect {
    booth.covers(x, y) and @has_room_for(booth) and @floor.meets_aisle(booth, side)
  }
}

pub spec fn Ground.usable_in_row(self, y: Int, left: Int, right: Int) -> Int {
  range_list(left, right).count(x => @is_usable(x, y))
}

pub spec fn Ground.usable_in(self, place: Rect) -> Int {
  range_list(place.top, place.bottom).sum(y => @usable_in_row(y, place.left, place.right))
}

// How many squares of the whole hall are usable.
pub spec fn Ground.usable_squares(self) -> Int {
  range_list(0, @floor.rows.size).sum(y => @usable_in_row(y, 0, @floor.width))
}

pub proof fn like_grounds_leave_as_much(a: Ground, b: Ground, place: Rect) {
  require a.is_like(b)
  claim a.adding(place).usable_squares() == b.adding(place).usable_squares()

  (first, second) = (a.adding(place), b.adding(place))
  like_grounds_measure_alike(first, second)
}

pub proof fn like_grounds_measure_alike(a: Ground, b: Ground) {
  require a.is_like(b)
  claim a.usable_squares() == b.usable_squares()

  prove every booth: Rect { a.has_room_for(booth) == b.has_room_for(booth) }
  prove every y in 0..a.floor.rows.size {
    a.usable_in_row(y, 0, a.floor.width) == b.usable_in_row(y, 0, a.floor.width)
  }
}

// A new booth never makes scrap usable, and it takes the usable squares that it stands on.
pub proof fn a_booth_costs_its_own_squares(ground: Ground, place: Rect) {
  require place.right <= ground.floor.width and place.bottom <= ground.floor.rows.size
  claim ground.adding(place).usable_squares() <= ground.usable_squares() - ground.usable_in(place)

  a_booth_costs_the_rows_above(ground, place, ground.floor.rows.size)
}

proof fn a_booth_costs_the_rows_above(ground: Ground, place: Rect, end: Size) {
  require place.right <= ground.floor.width
  claim range_list(0, end).sum(y => ground.adding(place).usable_in_row(y, 0, ground.floor.width))
    <= range_list(0, end).sum(y => ground.usable_in_row(y, 0, ground.floor.width))
      - range_list(place.top, min(end, place.bottom))
        .sum(y => ground.usable_in_row(y, place.left, place.right))

  if end > 0 {
    a_booth_costs_the_rows_above(ground, place, end - 1)
    a_booth_costs_a_row(ground, place, end - 1)
  }
}

proof fn a_booth_costs_a_row(ground: Ground, place: Rect, y: Size) {
  require place.right <= ground.floor.width
  claim ground.adding(place).usable_in_row(y, 0, ground.floor.width)
    <= ground.usable_in_row(y, 0, ground.floor.width)
      - if place.top <= y < place.bottom {
        ground.usable_in_row(y, place.left, place.right)
      } else {
        0
      }

  (after, width) = (ground.adding(place), ground.floor.width)
  prove every booth: Rect {
    if after.has_room_for(booth) { ground.has_room_for(booth) }
  }

  prove every x in 0..width {
    if after.is_usable(x, y) { ground.is_usable(x, y) and not place.covers(x, y) }
  }

  range_list_join(0, place.left, width)
  range_list_join(place.left, place.right, width)
}
