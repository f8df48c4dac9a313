// What "usable" means, square by square. This is only for claims, and knows nothing about lanes.
part proofs/ground

import ./floor { Floor, Side }
import ./geometry { Rect, Shape, share_a_square }

// A hall's floor, with some booths on it.
pub spec data Ground { floor: Floor, smallest: Shape, places: List<Rect?> }

pub spec fn Ground.adding(self, place: Rect) -> Ground {
  Ground { ..self, places: @places + [some(place)] }
}

pub spec fn is_taken(places: [Rect?], x: Int, y: Int) -> Bool {
  any place in places { place is some(rect) and rect.covers(x, y) }
}

// Whether the same squares of the same hall are taken, in whatever order they were.
pub spec fn Ground.is_like(self, other: Ground) -> Bool {
  identical(@floor, other.floor)
    and @smallest == other.smallest
    and every x: Int, y: Int { is_taken(@places, x, y) == is_taken(other.places, x, y) }
}

pub spec fn Ground.is_large_enough(self, booth: Rect) -> Bool {
  (width, height) = (booth.right - booth.left, booth.bottom - booth.top)
  (width >= @smallest.width and height >= @smallest.height)
    or (width >= @smallest.height and height >= @smallest.width)
}

// Whether a booth that's worth renting out could still stand at `booth`.
pub spec fn Ground.has_room_for(self, booth: Rect) -> Bool {
  @is_large_enough(booth)
    and @floor.is_all_floor(booth)
    and @floor.is_undivided(booth)
    and every x: Int, y: Int {
      if booth.covers(x, y) { not is_taken(@places, x, y) }
    }
}

pub spec fn Ground.is_usable(self, x: Int, y: Int) -> Bool {
  any booth: Rect {
    booth.covers(x, y) and @has_room_for(booth) and @floor.sides_on_aisles(booth) > 0
  }
}

pub spec fn Ground.is_usable_from(self, side: Side, x: Int, y: Int) -> Bool {
  any booth: Rect {
    booth.covers(x, y) and @has_room_for(booth) and @floor.meets_aisle(booth, side)
  }
}

pub spec fn Ground.usable_in_row(self, y: Int, left: Int, right: Int) -> Int {
  range_list(left, right).count(x => @is_usable(x, y))
}

pub spec fn Ground.usable_in(self, place: Rect) -> Int {
  range_list(place.top, place.bottom).sum(y => @usable_in_row(y, place.left, place.right))
}

// How many squares of the whole hall are usable.
pub spec fn Ground.usable_squares(self) -> Int {
  range_list(0, @floor.rows.size).sum(y => @usable_in_row(y, 0, @floor.width))
}

// How many usable squares a booth at `place` would take away, by standing on them or making scrap.
pub spec fn Ground.cost_of(self, place: Rect) -> Int {
  @usable_squares() - @adding(place).usable_squares()
}
