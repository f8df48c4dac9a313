// How two layouts of one hall compare.
part of layout

pub proof fn the_places_settle_the_rest(a: Layout, b: Layout) {
  require identical(a.hall, b.hall) and identical(a.suitable, b.suitable) and a.places == b.places
  require identical(a.separations, b.separations)
  claim identical(a, b)

  prove every y in 0..a.owners.size { a.owners[y] == b.owners[y] } by {
    prove every x in 0..a.hall.floor.width { a.owners[y][x] == b.owners[y][x] } by {
      if a.owners[y][x] is some(owner) { prove b.places[owner] is some(rect) and rect.covers(x, y) }
      if b.owners[y][x] is some(owner) { prove a.places[owner] is some(rect) and rect.covers(x, y) }
    }
  }
}

spec fn area_of(place: Rect?) -> Int {
  if place is some(rect) { (rect.right - rect.left) * (rect.bottom - rect.top) } else { 0 }
}

// A booth is as large wherever it stands.
pub proof fn more_booths_book_more(earlier: Layout, later: Layout, added: Booth) {
  require later.takes_nothing_from(earlier) and added < earlier.places.size
  require earlier.places[added] is none and later.places[added] is not none
  claim later.booked_area() > earlier.booked_area()

  prove every booth, place in earlier.places { area_of(place) <= area_of(later.places[booth]) }
}

proof fn no_booth_is_an_obstacle(layout: Layout, booth: Booth, place: Rect, other: Booth) {
  require booth < layout.places.size and layout.places[booth] == place and other != booth
  claim not layout.is_obstacle(other, booth, place)

  if layout.places.get(other) is some(some(rect)) and share_a_square(rect, place) {
    booths_never_overlap(layout, booth, other, max(rect.left, place.left), max(rect.top, place.top))
  }
}

// A booth that's added later would have fitted earlier.
pub proof fn no_room_means_no_place(earlier: Layout, later: Layout, booth: Booth) {
  require later.builds_on(earlier) and booth < earlier.places.size
  claim if earlier.places[booth] is none and earlier.has_no_room_for(booth) {
    later.places[booth] is none
  }

  if earlier.places[booth] is none and later.places[booth] is some(place) {
    prove every other in 0..earlier.places.size {
      if other != booth { not earlier.is_obstacle(other, booth, place) }
    } by {
      no_booth_is_an_obstacle(later, booth, place, other)
    }

    // Nobody was in its way, so there was room after all.
    prove earlier.is_valid(booth, place)
  }
}

// If moving a rival lets a booth in, then nobody else was in its way.
pub proof fn only_the_rival_was_in_the_way(
  before: Layout,
  after: Layout,
  booth: Booth,
  rival: Booth,
  place: Rect,
) {
  require booth < before.places.size and before.places[booth] is none
  require after.fits_both(before, booth, rival) and after.places[booth] == place
  claim before.suitable[booth].value.has(place) and before.has_no_obstacle_but(rival, booth, place)

  prove every other in 0..before.places.size {
    if other != rival and other != booth { not before.is_obstacle(other, booth, place) }
  } by {
    no_booth_is_an_obstacle(after, booth, place, other)
  }
}

// Where two booths fit together, each would fit without the other.
pub proof fn each_would_fit_alone(
  neither: Layout,
  both: Layout,
  booth: Booth,
  rival: Booth,
  place: Rect,
  spot: Rect,
) {
  require booth < neither.places.size and neither.places[booth] is none
  require rival < neither.places.size and neither.places[rival] is none
  require both.fits_both(neither, booth, rival)
  require both.places[booth] == place and both.places[rival] == spot
  claim neither.is_valid(booth, place) and neither.is_valid(rival, spot)
  claim neither.hall.are_far_enough(booth, place, rival, spot)

  only_the_rival_was_in_the_way(neither, both, booth, rival, place)
  only_the_rival_was_in_the_way(neither, both, rival, booth, spot)
}
