// Places all of a hall's requests. It's a heuristic, so another plan may fit more of them.
import ./geometry { Rect }
import ./hall { Booth, is_increasing }
import ./layout { Layout, more_booths_make_no_room, no_room_means_no_place }
import ./making_room
import ./steps {
  Latecomers, is_settled_around_sponsors, lets_in, makes_room, moves_no_sponsor, takes_turns,
}
import ./working_plan { WorkingPlan }

pub data Plan {
  layout: Layout,
  moved: List<MovedSponsor>,  // in the file's order
}

pub data MovedSponsor { booth: Booth, chosen: Rect, place: Rect }

// `sponsored` is the layout once the sponsors had chosen.
spec fn MovedSponsor.is_true_of(self, sponsored: Layout, layout: Layout) -> Bool {
  @booth < sponsored.places.size
    and @booth < layout.places.size
    and sponsored.places[@booth] == @chosen
    and layout.places[@booth] == @place
    and @place != @chosen
}

pub fn plan(confirmed: Layout) -> Plan {
  proved require confirmed.has_only_confirmations()
  claim result.layout.builds_on(confirmed)
  claim result.layout.turns_nobody_away_needlessly()
  claim result.layout.turns_nobody_away_for_a_rival()

  // Making room costs nobody their place, and leaves a try that placed everybody as it is.
  claim if place_sponsors(confirmed) returns sponsored and best_try(sponsored) returns tried {
    result.layout.takes_nothing_from(tried)
      and if tried.is_complete() { identical(result.layout, tried) }
  }

  // The sponsors had their turns, the others had theirs, and then some were let in.
  claim if place_sponsors(confirmed) returns sponsored {
    any tried: Layout, around: Layout, order: List<Booth>, late: Latecomers, later: Latecomers {
      takes_turns(sponsored, order, tried)
        and lets_in(tried, late.order, around)
        and lets_in(around, later.order, result.layout)
    }
  }

  // No sponsor loses its place, and one that has no rival stands where it chose.
  claim if place_sponsors(confirmed) returns sponsored {
    result.layout.takes_nothing_from(sponsored) and every booth, place in sponsored.places {
      if place is not none and not confirmed.hall.has_a_rival(booth) {
        result.layout.places[booth] == place
      }
    }
  }

  // The plan around the sponsors stands, unless it turns somebody away for a rival's sake.
  claim if place_sponsors(confirmed) returns sponsored
      and plan_around_sponsors(sponsored) returns around
      and around.turns_nobody_away_for_a_rival() {
    identical(result.layout, around)
  }

  // The plan is the one in which the hardest follow the sponsors, or else it books more floor.
  claim if place_sponsors(confirmed) returns sponsored
      and place_in_order(sponsored, hardest_first(sponsored)) returns first_try {
    identical(result.layout, first_try) or result.layout.booked_area() > first_try.booked_area()
  }

  // A sponsor is listed as moved exactly if it chose a place and stands in another.
  claim if place_sponsors(confirmed) returns sponsored {
    every each: MovedSponsor {
      result.moved.has(each) == each.is_true_of(sponsored, result.layout)
    }
  }

  sponsored = place_sponsors(confirmed)
  layout = making_room.by_moving_sponsors(plan_around_sponsors(sponsored))
  moved = moved_sponsors(sponsored, layout)
  Plan { layout, moved }
}

fn moved_sponsors(sponsored: Layout, layout: Layout) -> List<MovedSponsor> {
  proved require layout.takes_nothing_from(sponsored)
  claim every each: MovedSponsor { result.has(each) == each.is_true_of(sponsored, layout) }

  var moved = List<MovedSponsor>()
  for booth, choice in sponsored.places {
    invariant every each: MovedSponsor {
      moved.has(each) == (each.booth < booth and each.is_true_of(sponsored, layout))
    }

    chosen = choice else continue
    place = layout.places[booth] else panic("no sponsor is dropped from the plan")
    if place != chosen { moved.push(MovedSponsor { booth, chosen, place }) }
  }

  moved
}

// Whether each sponsor has had its turn, and nobody else has a place unless it's confirmed.
spec fn only_sponsors_have_chosen(layout: Layout) -> Bool {
  every booth, place in layout.places {
    if layout.hall.is_sponsor(booth) {
      place is not none or layout.has_no_room_for(booth)
    } else {
      place == layout.hall.requests[booth].confirmed
    }
  }
}

fn plan_around_sponsors(sponsored: Layout) -> Layout {
  proved require only_sponsors_have_chosen(sponsored)

  // Each sponsor stands where it chose, or is left out if it found no place.
  claim result.builds_on(sponsored) and every booth, place in sponsored.places {
    if sponsored.hall.is_sponsor(booth) { result.places[booth] == place }
  }

  claim is_settled_around_sponsors(result)
  claim if best_try(sponsored) returns tried {
    tried.builds_on(sponsored)
      and makes_room(tried, result)
      and moves_no_sponsor(tried, result)
      and if tried.is_complete() { identical(result, tried) }
  }

  around = making_room.around_sponsors(best_try(sponsored))

  // No sponsor has moved, so one that found no place still has none.
  prove around.builds_on(sponsored)
  prove every booth, place in sponsored.places {
    if place is none and sponsored.has_no_room_for(booth) { around.places[booth] is none }
  } by {
    no_room_means_no_place(sponsored, around, booth)
  }

  around
}

fn place_sponsors(confirmed: Layout) -> Layout {
  claim result.builds_on(confirmed)
  claim every booth, place in result.places {
    if confirmed.hall.is_sponsor(booth) {
      place is not none or result.has_no_room_for(booth)
    } else {
      place == confirmed.places[booth]
    }
  }

  // Each sponsor that isn't confirmed had one turn, in the file's order, and nobody else had any.
  claim any order: List<Booth> {
    takes_turns(confirmed, order, result)
      and is_increasing(order)
      and every booth, place in confirmed.places {
        order.has(booth) == (place is none and confirmed.hall.is_sponsor(booth))
      }
  }

  sponsors = confirmed.left_out().filter(booth => confirmed.hall.is_sponsor(booth))
  if sponsors.is_empty() { confirmed } else { place_in_order(confirmed, sponsors) }
}

// The plan before any booth is moved. Every try begins with the booths that `start` has.
fn best_try(start: Layout) -> Layout {
  claim result.builds_on(start)
  claim result.turns_nobody_away_needlessly()
  claim any order: List<Booth> { takes_turns(start, order, result) }

  // It's the try in which the hardest go first, unless starting again booked more floor.
  claim if place_in_order(start, hardest_first(start)) returns first_try {
    identical(result, first_try) or result.booked_area() > first_try.booked_area()
  }

  var order = hardest_first(start)
  var best = place_in_order(start, order)

  // Let those who were crowded out go first, for as long as that books more floor.
  while order.any(booth => is_crowded_out(start, best, booth)) {
    invariant best.builds_on(start) and best.turns_nobody_away_needlessly()
    invariant every booth, place in start.places {
      if place is none { order.has(booth) }
    }

    order.sort_by(booth => best.places[booth] is not none)
    attempt = place_in_order(start, order)
    if attempt.booked_squares() <= best.booked_squares() { break }
    best = attempt
  }

  best
}

// Whether a booth that `layout` leaves out would have had a place, but for the booths since
// `start`.
fn is_crowded_out(start: Layout, layout: Layout, booth: Booth) -> Bool {
  layout.places[booth] is none and not start.valid_places(booth).is_empty()
}

// The requests with the fewest places go first, or the others would use those places up.
fn hardest_first(start: Layout) -> List<Booth> {
  claim every booth, place in start.places { result.has(booth) == (place is none) }

  claim every later in 0..result.size {
    every earlier in 0..later {
      (start.valid_places(result[earlier]).size, result[earlier])
        < (start.valid_places(result[later]).size, result[later])
    }
  }

  var waiting = List<Booth>(), choices = List.filled(start.places.size, 0)
  for booth, place in start.places {
    invariant every later in 0..waiting.size {
      waiting[later] < booth and every earlier in 0..later { waiting[earlier] < waiting[later] }
    }

    // A count that came from a twin is the request's own too.
    invariant choices.size == start.places.size
      and every each in waiting { choices[each] == start.valid_places(each).size }

    if place is none {
      twin = waiting.first_where(other => are_twins(start, booth, other))
      choices[booth] = if twin is some(other) {
        choices[other]
      } else {
        start.valid_places(booth).size
      }

      waiting.push(booth)
    }
  }

  waiting.sorted_by(booth => choices[booth])
}

// Requests of one kind that have no rivals can share a count of their places.
fn are_twins(layout: Layout, a: Booth, b: Booth) -> Bool {
  require a < layout.places.size and b < layout.places.size
  claim if result { layout.valid_places(a).size == layout.valid_places(b).size } by {
    // Each has all of the other's places, and neither has one twice.
    prove every place: Rect { layout.is_valid(a, place) == layout.is_valid(b, place) }
    pigeonhole(layout.valid_places(a), place => place, layout.valid_places(b))
    pigeonhole(layout.valid_places(b), place => place, layout.valid_places(a))
  }

  layout.separations[a].is_empty()
    and layout.separations[b].is_empty()
    and layout.hall.requests[a].kind == layout.hall.requests[b].kind
}

// Gives each booth in turn its best place.
fn place_in_order(start: Layout, order: [Booth]) -> Layout {
  claim result.builds_on(start)
  claim takes_turns(start, order, result)
  claim every booth, place in start.places { order.has(booth) or result.places[booth] == place }
  claim every booth in order {
    result.places[booth] is not none or result.has_no_room_for(booth)
  }

  var work = WorkingPlan.of(start)
  for at, booth in order {
    invariant every done in order[..at] {
      done < work.layout.places.size
        and (work.layout.places[done] is not none or work.layout.has_no_room_for(done))
    }

    spec before = work.layout
    work.take_turn(booth)
    proof more_booths_make_no_room(before, work.layout)
  }

  work.layout
}
