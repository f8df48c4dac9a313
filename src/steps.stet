// The steps that a plan is made of: a turn, a move, and letting in a request that was left out.
// This is only for claims, and says what each step has to do without saying how.
part proofs/steps

import ./hall { Booth }
import ./layout { Layout, more_booths_book_more }

// Whether `after` is `before` once `booth` has taken a best place, or has found none.
pub spec fn is_turn(before: Layout, booth: Booth, after: Layout) -> Bool {
  after.builds_on(before)
    and booth < after.places.size
    and (every other, place in before.places { other == booth or after.places[other] == place })
    and if after.places[booth] is some(place) {
      before.is_best(booth, place)
    } else {
      before.has_no_room_for(booth)
    }
}

// Whether `end` comes from `start` by giving each booth in `order` its turn.
pub spec fn takes_turns(start: Layout, order: [Booth], end: Layout) -> Bool {
  last = order.last() else return identical(end, start)
  any before: Layout {
    takes_turns(start, order[..order.size - 1], before) and is_turn(before, last, end)
  }
}

// Whether `after` is `before` once `rival` has moved for `booth`. With the rival off the floor, the
// booth took a best place of those that let both fit, and then the rival had its turn.
pub spec fn is_move(before: Layout, booth: Booth, rival: Booth, after: Layout) -> Bool {
  before.may_move_for(booth, rival)
    and after.fits_both(before, booth, rival)
    and (any lifted: Layout {
      lifted.is_without(before, rival) and every other: Layout {
        if other.fits_both(before, booth, rival)
            and other.places[booth] is some(alternative)
            and after.places[booth] is some(place) {
          lifted.usable_left_by(alternative) <= lifted.usable_left_by(place)
        }
      }
    })
    and any between: Layout {
      between.is_without(after, rival) and is_turn(between, rival, after)
    }
}

// Whether the move was that of the first rival for which any would work.
pub spec fn is_first_move(before: Layout, booth: Booth, after: Layout) -> Bool {
  any rival in 0..before.places.size {
    is_move(before, booth, rival, after) and every earlier in 0..before.places.size {
      if before.may_move_for(booth, earlier) and before.hall.moves_before(earlier, rival) {
        before.has_no_room_by_moving(booth, earlier)
      }
    }
  }
}

// Whether `booth` was left out of `before`, and is let into `after`. A rival moves only if it must.
pub spec fn is_let_in(before: Layout, booth: Booth, after: Layout) -> Bool {
  booth < before.places.size
    and before.places[booth] is none
    and if before.has_no_room_for(booth) {
      is_first_move(before, booth, after)
    } else {
      is_turn(before, booth, after)
    }
}

// Whether no sponsor that goes before `booth` is left out while it has a valid place.
pub spec fn passes_over_no_sponsor(layout: Layout, booth: Booth) -> Bool {
  every other, place in layout.places {
    if place is none and layout.hall.is_sponsor(other) and layout.hall.goes_before(other, booth) {
      layout.has_no_room_for(other)
    }
  }
}

// The requests that were left out and then let in, in the order of their coming in. As a spec
// record its list may have any length, so a claim can say "some number of them" with `any`.
pub spec data Latecomers { order: List<Booth> }

// Whether `end` comes from `start` by letting in each booth in `order`.
pub spec fn lets_in(start: Layout, order: [Booth], end: Layout) -> Bool {
  last = order.last() else return identical(end, start)
  any before: Layout {
    lets_in(start, order[..order.size - 1], before)
      and is_let_in(before, last, end)
      and passes_over_no_sponsor(before, last)
  }
}

// Whether `end` comes from `start` by letting requests in, at no cost to anybody's place.
pub spec fn makes_room(start: Layout, end: Layout) -> Bool {
  (any late: Latecomers { lets_in(start, late.order, end) })
    and end.takes_nothing_from(start)
    and moves_only_rivals(start, end)
    and (identical(end, start) or end.booked_area() > start.booked_area())
    and if start.turns_nobody_away_needlessly() and start.turns_nobody_away_for_a_rival() {
      identical(end, start)
    }
}

spec fn moves_only_rivals(before: Layout, after: Layout) -> Bool {
  every booth, place in before.places {
    if place is not none and after.places[booth] != place { before.hall.has_a_rival(booth) }
  }
}

pub spec fn moves_no_sponsor(before: Layout, after: Layout) -> Bool {
  every booth, place in before.places {
    if place is not none and before.hall.is_sponsor(booth) { after.places[booth] == place }
  }
}

// Whether `booth` would have no place even if one of its rivals moved, unless that's a sponsor.
pub spec fn only_a_sponsor_could_make_room(layout: Layout, booth: Booth) -> Bool {
  every rival in 0..layout.places.size {
    if layout.may_move_for(booth, rival) and not layout.hall.is_sponsor(rival) {
      layout.has_no_room_by_moving(booth, rival)
    }
  }
}

// Whether whoever is left out could only be let in by moving a sponsor.
pub spec fn is_settled_around_sponsors(layout: Layout) -> Bool {
  layout.turns_nobody_away_needlessly() and every booth, place in layout.places {
    if place is none { only_a_sponsor_could_make_room(layout, booth) }
  }
}
