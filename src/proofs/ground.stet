// How the count of usable squares depends on the booths.
part of ground

pub proof fn like_grounds_leave_as_much(a: Ground, b: Ground, place: Rect) {
  require a.is_like(b)
  claim a.adding(place).usable_squares() == b.adding(place).usable_squares()

  (first, second) = (a.adding(place), b.adding(place))
  like_grounds_measure_alike(first, second)
}

pub proof fn like_grounds_measure_alike(a: Ground, b: Ground) {
  require a.is_like(b)
  claim a.usable_squares() == b.usable_squares()

  prove every booth: Rect { a.has_room_for(booth) == b.has_room_for(booth) }
  prove every y in 0..a.floor.rows.size {
    a.usable_in_row(y, 0, a.floor.width) == b.usable_in_row(y, 0, a.floor.width)
  }
}

// A new booth never makes scrap usable, and it takes the usable squares that it stands on.
pub proof fn a_booth_costs_its_own_squares(ground: Ground, place: Rect) {
  require place.right <= ground.floor.width and place.bottom <= ground.floor.rows.size
  claim ground.adding(place).usable_squares() <= ground.usable_squares() - ground.usable_in(place)

  a_booth_costs_the_rows_above(ground, place, ground.floor.rows.size)
}

proof fn a_booth_costs_the_rows_above(ground: Ground, place: Rect, end: Size) {
  require place.right <= ground.floor.width
  claim range_list(0, end).sum(y => ground.adding(place).usable_in_row(y, 0, ground.floor.width))
    <= range_list(0, end).sum(y => ground.usable_in_row(y, 0, ground.floor.width))
      - range_list(place.top, min(end, place.bottom))
        .sum(y => ground.usable_in_row(y, place.left, place.right))

  if end > 0 {
    a_booth_costs_the_rows_above(ground, place, end - 1)
    a_booth_costs_a_row(ground, place, end - 1)
  }
}

proof fn a_booth_costs_a_row(ground: Ground, place: Rect, y: Size) {
  require place.right <= ground.floor.width
  claim ground.adding(place).usable_in_row(y, 0, ground.floor.width)
    <= ground.usable_in_row(y, 0, ground.floor.width)
      - if place.top <= y < place.bottom {
        ground.usable_in_row(y, place.left, place.right)
      } else {
        0
      }

  (after, width) = (ground.adding(place), ground.floor.width)
  prove every booth: Rect {
    if after.has_room_for(booth) { ground.has_room_for(booth) }
  }

  prove every x in 0..width {
    if after.is_usable(x, y) { ground.is_usable(x, y) and not place.covers(x, y) }
  }

  range_list_join(0, place.left, width)
  range_list_join(place.left, place.right, width)
}

// No square is near enough to both places for each to have a say in whether it's usable.
pub proof fn far_booths_change_no_cost(
  ground: Ground,
  place: Rect,
  around_place: Rect,
  added: Rect,
  around_added: Rect,
) {
  require ground.floor.surrounds(around_place, place)
  require ground.floor.surrounds(around_added, added)
  require not share_a_square(around_added, around_place)
  claim ground.adding(added).cost_of(place) == ground.cost_of(place)

  prove every x: Int, y: Int { costs_alike(ground, ground.adding(added), place, x, y) } by {
    // A square that's far from the place costs it nothing, with or without the added booth.
    a_far_square_is_untouched(ground, place, around_place, x, y)
    a_far_square_is_untouched(ground.adding(added), place, around_place, x, y)

    // Any other is far from the added booth, which leaves it as it was, with or without the place.
    a_far_square_is_untouched(ground, added, around_added, x, y)
    a_far_square_is_untouched(ground.adding(place), added, around_added, x, y)
    order_is_ignored(ground, place, added, x, y)
  }

  rows_cost_alike(ground, ground.adding(added), place, ground.floor.rows.size)
}

proof fn a_far_square_is_untouched(ground: Ground, place: Rect, around: Rect, x: Int, y: Int) {
  require ground.floor.surrounds(around, place)
  claim around.covers(x, y) or ground.adding(place).is_usable(x, y) == ground.is_usable(x, y)
}

proof fn order_is_ignored(ground: Ground, first: Rect, second: Rect, x: Int, y: Int) {
  spec a = ground.adding(first).adding(second)
  spec b = ground.adding(second).adding(first)
  claim a.is_usable(x, y) == b.is_usable(x, y)
}

// Whether a booth at `place` does the same to one square in both grounds.
spec fn costs_alike(a: Ground, b: Ground, place: Rect, x: Int, y: Int) -> Bool {
  (a.adding(place).is_usable(x, y) == a.is_usable(x, y)
      and b.adding(place).is_usable(x, y) == b.is_usable(x, y))
    or (a.is_usable(x, y) == b.is_usable(x, y)
      and a.adding(place).is_usable(x, y) == b.adding(place).is_usable(x, y))
}

proof fn rows_cost_alike(a: Ground, b: Ground, place: Rect, end: Size) {
  require every x: Int, y: Int { costs_alike(a, b, place, x, y) }

  spec width = a.floor.width
  claim range_list(0, end).sum(y => a.usable_in_row(y, 0, width))
      - range_list(0, end).sum(y => a.adding(place).usable_in_row(y, 0, width))
    == range_list(0, end).sum(y => b.usable_in_row(y, 0, width))
      - range_list(0, end).sum(y => b.adding(place).usable_in_row(y, 0, width))

  if end > 0 {
    rows_cost_alike(a, b, place, end - 1)
    a_row_costs_alike(a, b, place, end - 1, width)
  }
}

proof fn a_row_costs_alike(a: Ground, b: Ground, place: Rect, y: Int, end: Size) {
  require every x: Int { costs_alike(a, b, place, x, y) }
  claim a.usable_in_row(y, 0, end) - a.adding(place).usable_in_row(y, 0, end)
    == b.usable_in_row(y, 0, end) - b.adding(place).usable_in_row(y, 0, end)

  if end > 0 { a_row_costs_alike(a, b, place, y, end - 1) }
}
