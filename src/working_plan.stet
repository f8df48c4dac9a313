// A layout that's still being planned. Turns and moves are the only ways to change one.
import ./blocked_places { are_blocked_by }
import ./geometry { Rect, share_a_square }
import ./hall { Booth }
import ./layout { Layout, only_the_rival_was_in_the_way, the_places_settle_the_rest }
import ./leeway { Leeway, is_leeway_of, leaves_room, places_that_leave_room }
import ./ranking
import ./scorer { Scorer }
import ./spacing
import ./steps { is_move, is_turn }

// `scorer` and `leeway` only save searching again, and neither is ever out of date.
pub type WorkingPlan { pub readonly layout: Layout, scorer: Scorer, leeway: Leeway }
  claim @scorer.measures(@layout)
  claim is_leeway_of(@leeway, @layout)

pub fn WorkingPlan.of(start: Layout) -> WorkingPlan {
  claim identical(result.layout, start)

  WorkingPlan { layout: start, scorer: Scorer.of(start), leeway: Map() }
}

// Gives `booth` its best place, unless it has none.
pub fn WorkingPlan.take_turn(edit self, booth: Booth) {
  require booth < @layout.places.size and @layout.places[booth] is none
  claim is_turn(old @layout, booth, @layout)
  claim if @layout.places[booth] is none { identical(@layout, old @layout) }

  @take_best_of(booth, @layout.valid_places(booth))
}

// Gives `booth` the best of some valid places, unless there are none.
fn WorkingPlan.take_best_of(edit self, booth: Booth, places: [Rect]) {
  proved require booth < @layout.places.size and @layout.places[booth] is none
  proved require every place in places { @layout.is_valid(booth, place) }
  claim (old @layout).is_without(@layout, booth)
  claim if @layout.places[booth] is some(place) {
    (old @layout).is_best_of(places, place)
  } else {
    places.is_empty() and identical(@layout, old @layout)
  }

  place = ranking.best(@layout, edit @scorer, places) else return
  @layout.add(booth, place) catch _ { panic("the best place is a valid one") }
  @scorer.occupy(@layout.hall.floor, place)
  @leeway.clear()
}

// Gives `booth` one of the `blocked` places and moves `rival`, or else changes nothing.
pub fn WorkingPlan.move_for(edit self, booth: Booth, rival: Booth, blocked: [Rect]) {
  proved require booth < @layout.places.size and @layout.places[booth] is none
  proved require rival < @layout.places.size and @layout.may_move_for(booth, rival)
  proved require are_blocked_by(@layout, booth, rival, blocked)
  claim if @layout.places[booth] is none {
    identical(@layout, old @layout) and @layout.has_no_room_by_moving(booth, rival)
  } else {
    is_move(old @layout, booth, rival, @layout)
  }

  prove every other: Layout {
    if other.fits_both(@layout, booth, rival) and other.places[booth] is some(place) {
      blocked.has(place)
    }
  } by {
    if other.places[booth] is some(place) {
      only_the_rival_was_in_the_way(@layout, other, booth, rival, place)
    }
  }

  home = @layout.remove(rival)
  spots = @leeway.get_or_insert_by(rival, () => spacing.outermost(@layout.valid_places(rival)))
  places = places_that_leave_room(@layout, booth, rival, blocked, spots)
  if places.is_empty() {
    @layout.add(rival, home) catch _ { panic("the rival's place is as it left it") }
    proof the_places_settle_the_rest(@layout, old @layout)
    return
  }

  // A Scorer can only take floor away, so it starts afresh now that the rival has given some up.
  @scorer = Scorer.of(@layout)
  @leeway.clear()
  spec lifted = @layout
  @place_both(booth, rival, places)

  // The booth took the best of all the places that let both fit.
  prove lifted.is_without(old @layout, rival)
  prove every other: Layout {
    if other.fits_both(old @layout, booth, rival)
        and other.places[booth] is some(alternative)
        and @layout.places[booth] is some(place) {
      lifted.usable_left_by(alternative) <= lifted.usable_left_by(place)
    }
  } by {
    prove other.fits_both(lifted, booth, rival)
  }
}

// Gives `booth` the best of `places`, and then gives `rival` its turn.
fn WorkingPlan.place_both(edit self, booth: Booth, rival: Booth, places: [Rect]) {
  proved require booth < @layout.places.size and @layout.places[booth] is none
  proved require rival < @layout.places.size and @layout.places[rival] is none and rival != booth
  proved require not places.is_empty()
    and every place in places { leaves_room(@layout, booth, rival, place) }
  claim @layout.fits_both(old @layout, booth, rival)
  claim @layout.places[booth] is some(place) and (old @layout).is_best_of(places, place)
  claim any between: Layout {
    between.is_without(@layout, rival) and is_turn(between, rival, @layout)
  }

  @take_best_of(booth, places)

  // The spot that was left for the rival is still valid, so its turn finds a place.
  prove every spot: Rect {
    if @layout.places[booth] is some(place)
        and (old @layout).is_valid(rival, spot)
        and @layout.hall.are_far_enough(booth, place, rival, spot)
        and not share_a_square(place, spot) {
      @layout.is_valid(rival, spot)
    }
  }

  @take_turn(rival)
}
