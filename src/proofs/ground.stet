// How the count of usable squares depends on the booths.
part of ground

pub proof fn like_grounds_leave_as_much(a: Ground, b: Ground, place: Rect) {
  require a.is_like(b)
  claim a.adding(place).usable_squares() == b.adding(place).usable_squares()

  (first, second) = (a.adding(place), b.adding(place))
  like_grounds_measure_alike(first, second)
}

pub proof fn like_grounds_measure_alike(a: Ground, b: Ground) {
  require a.is_like(b)
  claim a.usable_squares() == b.usable_squares()

  prove every booth: Rect { a.has_room_for(booth) == b.has_room_for(booth) }
  prove every y in 0..a.floor.rows.size {
    a.usable_in_row(y, 0, a.floor.width) == b.usable_in_row(y, 0, a.floor.width)
  }
}

// A new booth never makes scrap usable, and it takes the usable squares that it stands on.
pub proof fn a_booth_costs_its_own_squares(ground: Ground, place: Rect) {
  require place.right <= ground.floor.width and place.bottom <= ground.floor.rows.size
  claim ground.adding(place).usable_squares() <= ground.usable_squares() - ground.usable_in(place)

  a_booth_costs_the_rows_above(ground, place, ground.floor.rows.size)
}

proof fn a_booth_costs_the_rows_above(ground: Ground, place: Rect, end: Size) {
  require place.right <= ground.floor.width
  claim range_list(0, end).sum(y => ground.adding(place).usable_in_row(y, 0, ground.floor.width))
    <= range_list(0, end).sum(y => ground.usable_in_row(y, 0, ground.floor.width))
      - range_list(place.top, min(end, place.bottom))
        .sum(y => ground.usable_in_row(y, place.left, place.right))

  if end > 0 {
    a_booth_costs_the_rows_above(ground, place, end - 1)
    a_booth_costs_a_row(ground, place, end - 1)
  }
}

proof fn a_booth_costs_a_row(ground: Ground, place: Rect, y: Size) {
  require place.right <= ground.floor.width
  claim ground.adding(place).usable_in_row(y, 0, ground.floor.width)
    <= ground.usable_in_row(y, 0, ground.floor.width)
      - if place.top <= y < place.bottom {
        ground.usable_in_row(y, place.left, place.right)
      } else {
        0
      }

  (after, width) = (ground.adding(place), ground.floor.width)
  prove every booth: Rect {
    if after.has_room_for(booth) { ground.has_room_for(booth) }
  }

  prove every x in 0..width {
    if after.is_usable(x, y) { ground.is_usable(x, y) and not place.covers(x, y) }
  }

  range_list_join(0, place.left, width)
  range_list_join(place.left, place.right, width)
}
