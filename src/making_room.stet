// Goes back over the requests that were left out, and moves a rival where that lets one in.
part of planner

// The outermost places that each rival could move to, for those that have been tried since the plan
// last changed. The requests of one trade have the same rivals, so they share these searches.
type Leeway = Map<Booth, List<Rect>>

spec fn is_leeway_of(leeway: Leeway, layout: Layout) -> Bool {
  every rival, spots in leeway {
    every lifted: Layout {
      if lifted.is_without(layout, rival) { are_outermost(lifted, rival, spots) }
    }
  }
}

// Whether `spots` are valid for `rival`, and include its farthest valid place from anywhere.
spec fn are_outermost(layout: Layout, rival: Booth, spots: [Rect]) -> Bool {
  (every spot in spots { layout.is_valid(rival, spot) })
    and every spot: Rect, from: Rect, distance: Length {
      if layout.is_valid(rival, spot) and are_apart(from, spot, distance) {
        is_apart_from_any(from, spots, distance)
      }
    }
}

// Nobody may be turned away for an unconfirmed rival's sake, even if that rival is a sponsor.
fn move_sponsors(around: Layout) -> Layout {
  proved require around.turns_nobody_away_needlessly()
  proved require every booth, place in around.places {
    if place is none { no_move_helps(around, booth, sponsors_may_move: false) }
  }

  claim result.turns_nobody_away_needlessly() and result.turns_nobody_away_for_a_rival()
  claim any late: Latecomers { lets_in(around, late.order, result) }
  claim result.takes_nothing_from(around) and moves_only_rivals(around, result, true)
  claim identical(result, around) or result.booked_area() > around.booked_area()
  claim if around.turns_nobody_away_for_a_rival() { identical(result, around) }

  if not around.hall.requests.any(request => request.is_sponsor) {
    prove lets_in(around, Latecomers { order: [] }.order, around)
    return around
  }

  make_room(around, sponsors_may_move: true)
}

fn make_room(tried: Layout, sponsors_may_move: Bool) -> Layout {
  claim result.turns_nobody_away_needlessly()
  claim every booth, place in result.places {
    if place is none { no_move_helps(result, booth, sponsors_may_move) }
  }

  claim any late: Latecomers { lets_in(tried, late.order, result) }
  claim result.takes_nothing_from(tried) and moves_only_rivals(tried, result, sponsors_may_move)
  claim identical(result, tried) or result.booked_area() > tried.booked_area()
  claim if tried.turns_nobody_away_needlessly() and tried.turns_nobody_away_for_a_rival() {
    identical(result, tried)
  }

  var layout = tried, scorer = Scorer.of(tried), leeway: Leeway = Map()
  spec var late = Latecomers { order: [] }
  loop {
    invariant lets_in(tried, late.order, layout) and is_leeway_of(leeway, layout)
    invariant layout.takes_nothing_from(tried)
      and moves_only_rivals(tried, layout, sponsors_may_move)
    invariant if tried.turns_nobody_away_needlessly() and tried.turns_nobody_away_for_a_rival() {
      identical(layout, tried)
    }

    var has_let_in = false
    queue = waiting_list(layout)
    for at, booth in queue {
      invariant scorer.measures(layout) and layout.takes_nothing_from(tried)
      invariant lets_in(tried, late.order, layout) and is_leeway_of(leeway, layout)
      invariant identical(layout, tried) or layout.booked_area() > tried.booked_area()
      invariant moves_only_rivals(tried, layout, sponsors_may_move)
      invariant if tried.turns_nobody_away_needlessly() and tried.turns_nobody_away_for_a_rival() {
        identical(layout, tried)
      }

      invariant every each, place in layout.places {
        if place is none { queue.has(each) }
      }

      invariant every i in at..queue.size { layout.places[queue[i]] is none }
      invariant every done in queue[..at] {
        if layout.places[done] is none and layout.hall.is_sponsor(done) {
          layout.has_no_room_for(done)
        }
      }

      invariant has_let_in or every done in queue[..at] {
        layout.has_no_room_for(done) and no_move_helps(layout, done, sponsors_may_move)
      }

      prove passes_over_no_sponsor(layout, booth)
      spec before = layout
      try_again(edit layout, edit scorer, edit leeway, booth, sponsors_may_move)
      if layout.places[booth] is not none {
        has_let_in = true
        leeway.clear()
        spec late = Latecomers { order: late.order + [booth] }
        proof more_booths_book_more(before, layout, booth)

        // Floor that a move has freed goes to the sponsors first.
        if has_room_for_a_sponsor(layout, queue[..at]) { break }
      }
    }

    if not has_let_in { return layout }
  }
}

// The requests that have no place, with the sponsors first.
fn waiting_list(layout: Layout) -> List<Booth> {
  claim every booth in result { booth < layout.places.size }
  claim every booth, place in layout.places { result.has(booth) == (place is none) }
  claim every later in 0..result.size {
    every earlier in 0..later { layout.hall.goes_before(result[earlier], result[later]) }
  }

  left_out(layout).sorted_by(booth => not layout.hall.is_sponsor(booth))
}

// Whether one of `booths` is a sponsor that's left out, and has a valid place.
fn has_room_for_a_sponsor(layout: Layout, booths: [Booth]) -> Bool {
  claim result or every booth in booths {
    if layout.hall.is_sponsor(booth) and layout.places[booth] is none {
      layout.has_no_room_for(booth)
    }
  }

  booths.any(booth => {
    layout.hall.is_sponsor(booth)
      and layout.places[booth] is none
      and not layout.valid_places(booth).is_empty()
  })
}

fn try_again(
  edit layout: Layout,
  edit scorer: Scorer,
  edit leeway: Leeway,
  booth: Booth,
  sponsors_may_move: Bool,
) {
  require booth < layout.places.size and layout.places[booth] is none
  proved require scorer.measures(layout) and is_leeway_of(leeway, layout)
  claim scorer.measures(layout) and is_leeway_of(leeway, old layout)
  claim layout.takes_nothing_from(old layout)
    and moves_only_rivals(old layout, layout, sponsors_may_move)
  claim every other, place in (old layout).places {
    if place is none and other != booth { layout.places[other] is none }
  }

  claim if layout.places[booth] is none {
    identical(layout, old layout)
      and layout.has_no_room_for(booth)
      and no_move_helps(layout, booth, sponsors_may_move)
  } else {
    is_let_in(old layout, booth, layout)
  }

  take_turn(edit layout, edit scorer, booth)
  if layout.places[booth] is none {
    move_a_rival(edit layout, edit scorer, edit leeway, booth, sponsors_may_move)
  }
}

// Lets `booth` in by moving the first of its rivals for which that works, if there is one. Sponsors
// are tried last.
fn move_a_rival(
  edit layout: Layout,
  edit scorer: Scorer,
  edit leeway: Leeway,
  booth: Booth,
  sponsors_may_move: Bool,
) {
  proved require booth < layout.places.size and layout.places[booth] is none
  proved require scorer.measures(layout) and layout.has_no_room_for(booth)
  proved require is_leeway_of(leeway, layout)
  claim scorer.measures(layout) and is_leeway_of(leeway, old layout)
  claim layout.takes_nothing_from(old layout)
    and moves_only_rivals(old layout, layout, sponsors_may_move)
  claim if layout.places[booth] is none {
    identical(layout, old layout) and no_move_helps(layout, booth, sponsors_may_move)
  } else {
    is_first_move(old layout, booth, layout)
  }

  blocked = blocked_places.rivals_in_the_way(layout, booth)
  rivals = blocked.keys()
    .sorted()
    .filter(rival => sponsors_may_move or not layout.hall.is_sponsor(rival))
    .sorted_by(rival => layout.hall.is_sponsor(rival))

  // The rivals are in the order in which they should move, and none is missing that could help.
  prove every later in 0..rivals.size {
    every earlier in 0..later { not layout.hall.moves_before(rivals[later], rivals[earlier]) }
  }

  prove every rival, _ in blocked {
    if sponsors_may_move or not layout.hall.is_sponsor(rival) { rivals.has(rival) }
  }

  for at, rival in rivals {
    invariant scorer.measures(layout) and identical(layout, old layout)
    invariant every tried in rivals[..at] { layout.has_no_room_by_moving(booth, tried) }

    prove every earlier in 0..layout.places.size {
      if layout.may_move_for(booth, earlier) and layout.hall.moves_before(earlier, rival) {
        layout.has_no_room_by_moving(booth, earlier)
      }
    }

    places = blocked.get(rival) else panic("the rivals are its keys")
    try_moving(edit layout, edit scorer, edit leeway, booth, rival, places)
    if layout.places[booth] is not none { return }
  }
}

// Gives `booth` one of the `blocked` places and moves `rival`, or else changes nothing.
fn try_moving(
  edit layout: Layout,
  edit scorer: Scorer,
  edit leeway: Leeway,
  booth: Booth,
  rival: Booth,
  blocked: [Rect],
) {
  proved require booth < layout.places.size and layout.places[booth] is none
  proved require rival < layout.places.size and layout.may_move_for(booth, rival)
  proved require are_blocked_by(layout, booth, rival, blocked)
  proved require scorer.measures(layout) and is_leeway_of(leeway, layout)
  claim scorer.measures(layout) and is_leeway_of(leeway, old layout)
  claim if layout.places[booth] is none {
    identical(layout, old layout) and layout.has_no_room_by_moving(booth, rival)
  } else {
    is_move(old layout, booth, rival, layout)
  }

  prove every other: Layout {
    if other.fits_both(layout, booth, rival) and other.places[booth] is some(place) {
      blocked.has(place)
    }
  } by {
    if other.places[booth] is some(place) {
      only_the_rival_was_in_the_way(layout, other, booth, rival, place)
    }
  }

  home = layout.remove(rival)
  spots = leeway.get_or_insert_by(rival, () => spacing.outermost(layout.valid_places(rival)))
  places = places_that_leave_room(layout, booth, rival, blocked, spots)
  if places.is_empty() {
    layout.add(rival, home) catch _ { panic("the rival's place is as it left it") }
    proof the_places_settle_the_rest(layout, old layout)
    return
  }

  scorer = Scorer.of(layout)
  spec lifted = layout
  take_best_of(edit layout, edit scorer, booth, places)
  spec between = layout

  // The spot that was left for the rival is still valid, so its turn finds a place.
  prove every spot: Rect {
    if between.places[booth] is some(place)
        and lifted.is_valid(rival, spot)
        and lifted.hall.are_far_enough(booth, place, rival, spot)
        and not share_a_square(place, spot) {
      between.is_valid(rival, spot)
    }
  }

  take_turn(edit layout, edit scorer, rival)
}

// The valid places among `blocked` for `booth` that leave one of `spots` for `rival`, where neither
// has a place. Booths that are any distance apart can't overlap, so the distance is all that
// matters between the two.
fn places_that_leave_room(
  layout: Layout,
  booth: Booth,
  rival: Booth,
  blocked: [Rect],
  spots: [Rect],
) -> List<Rect> {
  proved require layout.hall.are_rivals(booth, rival)
  proved require layout.places[booth] is none and layout.places[rival] is none
  proved require are_outermost(layout, rival, spots)
  proved require every place in blocked { layout.suitable[booth].value.has(place) }
  proved require every other: Layout {
    if other.fits_both(layout, booth, rival) and other.places[booth] is some(place) {
      blocked.has(place)
    }
  }

  claim every place in result { layout.is_valid(booth, place) }
  claim every place in result {
    any spot: Rect {
      layout.is_valid(rival, spot)
        and layout.hall.are_far_enough(booth, place, rival, spot)
        and not share_a_square(place, spot)
    }
  }

  claim every other: Layout {
    if other.fits_both(layout, booth, rival) and other.places[booth] is some(place) {
      result.has(place)
    }
  }

  distance = layout.distance_between(booth, rival)

  prove every other: Layout {
    if other.fits_both(layout, booth, rival)
        and other.places[booth] is some(place)
        and other.places[rival] is some(spot) {
      layout.is_valid(booth, place)
        and layout.is_valid(rival, spot)
        and are_apart(place, spot, distance)
    }
  } by {
    if other.places[booth] is some(place) and other.places[rival] is some(spot) {
      each_would_fit_alone(layout, other, booth, rival, place, spot)
    }
  }

  spacing.apart_from_any(layout.valid_among(booth, blocked), spots, distance)
}
