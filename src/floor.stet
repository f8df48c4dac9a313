// The part of the hall that never changes: its aisles, its columns and the floor between them.
part zones, proofs/floor

import ./geometry { Rect, share_a_square }

// `blocked` is a column, a wall or anything else that is neither for rent nor for walking on.
pub table Square | symbol: Char {
  floor          | '.'
  aisle          | '='
  blocked        | '#'
}

pub type Side = north | east | south | west

pub type Floor {
  pub readonly width: Size,
  pub readonly rows: List<List<Square>>,
  pub readonly zones: List<Zone>,
  zone_rows: List<List<List<Bool>>>,  // by zone, y and x, whether the zone has that square
  reservations: List<List<ZoneId?>>,  // by y and x
}
  claim every row in @rows { row.size == @width }

  claim @zone_rows.size == @zones.size
  claim every id, zone in @zones {
    @zone_rows[id].size == @rows.size and every y, row in @zone_rows[id] {
      every x: Int { row_has(row, x) == zone.covers(x, y) }
    }
  }

  // A square of floor is reserved by the zone that's noted for it and by no other, so no two
  // reserved zones share any floor.
  claim @reservations.size == @rows.size and every row in @reservations { row.size == @width }
  claim every y in 0..@rows.size {
    every x in 0..@width {
      (if @reservations[y][x] is some(id) { id < @zones.size }) and every id, zone in @zones {
        (@reservations[y][x] == id) == (@rows[y][x] == :floor and zone.reserves(x, y))
      }
    }
  }

// Returns none unless the rows are all of one length.
pub fn Floor.of_rows(take rows: List<List<Square>>) -> Floor? {
  width = (try rows.first()).size
  if not rows.all(row => row.size == width) { return none }

  reservations: List<List<ZoneId?>> = List.filled(rows.size, List.filled(width, none))
  Floor { width, rows, zones: [], zone_rows: [], reservations }
}

pub fn Floor.height(self) -> Size { @rows.size }

// Everything outside the hall is blocked.
pub fn Floor.at(self, x: Int, y: Int) -> Square {
  // The rules about floor and open sides all read the hall through this.
  claim result
    == if 0 <= y and 0 <= x { @rows.get(y)?.get(x) else Square.blocked } else { Square.blocked }

  if 0 <= y < @rows.size and 0 <= x < @width { @rows[y][x] } else { :blocked }
}

pub spec fn Floor.is_all_floor(self, place: Rect) -> Bool {
  place.right <= @width and place.bottom <= @rows.size and every y in place.top..place.bottom {
    every x in place.left..place.right { @at(x, y) == :floor }
  }
}

// Whether `place` is inside the hall, and clear of aisles and columns.
pub fn Floor.can_hold(self, place: Rect) -> Bool {
  claim result == @is_all_floor(place)

  if place.right > @width or place.bottom > @rows.size { return false }
  for y in place.top..place.bottom {
    for x in place.left..place.right {
      if @rows[y][x] != :floor { return false }
    }
  }

  true
}

// Whether any booth that would overlap `place` lies inside `area`.
pub spec fn Floor.surrounds(self, area: Rect, place: Rect) -> Bool {
  every booth: Rect {
    if @is_all_floor(booth) and share_a_square(booth, place) {
      area.left <= booth.left
        and booth.right <= area.right
        and area.top <= booth.top
        and booth.bottom <= area.bottom
    }
  }
}

// Stretches `place` each way for as long as there's floor in line with it. That's often its block.
pub fn Floor.surroundings(self, place: Rect) -> Rect {
  claim @surrounds(result, place)

  var left = place.left, top = place.top, right = place.right, bottom = place.bottom
  while left > 0 and @has_floor_down(place, left - 1) { left -= 1 }
  while top > 0 and @has_floor_across(place, top - 1) { top -= 1 }
  while @has_floor_down(place, right) { right += 1 }
  while @has_floor_across(place, bottom) { bottom += 1 }

  // A booth that reached further would have floor in line with the north-west square of the
  // overlap.
  prove every booth: Rect {
    if @is_all_floor(booth) and share_a_square(booth, place) {
      (x, y) = (max(booth.left, place.left), max(booth.top, place.top))
      (booth.left >= left or @at(left - 1, y) == :floor)
        and (booth.top >= top or @at(x, top - 1) == :floor)
        and (booth.right <= right or @at(right, y) == :floor)
        and (booth.bottom <= bottom or @at(x, bottom) == :floor)
    }
  }

  Rect { left, top, right, bottom }
}

fn Floor.has_floor_across(self, place: Rect, y: Int) -> Bool {
  any x in place.left..place.right { @at(x, y) == :floor }
}

fn Floor.has_floor_down(self, place: Rect, x: Int) -> Bool {
  any y in place.top..place.bottom { @at(x, y) == :floor }
}

pub spec fn Floor.meets_aisle(self, place: Rect, side: Side) -> Bool {
  match side {
    :north => every x in place.left..place.right { @at(x, place.top - 1) == :aisle }
    :east => every y in place.top..place.bottom { @at(place.right, y) == :aisle }
    :south => every x in place.left..place.right { @at(x, place.bottom) == :aisle }
    :west => every y in place.top..place.bottom { @at(place.left - 1, y) == :aisle }
  }
}

// A side is open only when its whole length meets an aisle.
pub fn Floor.is_open(self, place: Rect, side: Side) -> Bool {
  claim result == @meets_aisle(place, side)

  match side {
    :north => @is_aisle_across(place, place.top - 1)
    :east => @is_aisle_down(place, place.right)
    :south => @is_aisle_across(place, place.bottom)
    :west => @is_aisle_down(place, place.left - 1)
  }
}

fn Floor.is_aisle_across(self, place: Rect, y: Int) -> Bool {
  every x in place.left..place.right { @at(x, y) == :aisle }
}

fn Floor.is_aisle_down(self, place: Rect, x: Int) -> Bool {
  every y in place.top..place.bottom { @at(x, y) == :aisle }
}

pub spec fn Floor.sides_on_aisles(self, place: Rect) -> Int {
  (if @meets_aisle(place, :north) { 1 } else { 0 })
    + (if @meets_aisle(place, :east) { 1 } else { 0 })
    + (if @meets_aisle(place, :south) { 1 } else { 0 })
    + (if @meets_aisle(place, :west) { 1 } else { 0 })
}

pub fn Floor.open_count(self, place: Rect) -> Size {
  claim result == @sides_on_aisles(place)

  Side.all.count(side => @is_open(place, side))
}

pub fn Side.length(self, place: Rect) -> Int {
  match self {
    :north | :south => place.width()
    :east | :west => place.height()
  }
}
