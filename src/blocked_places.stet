// Finds the places that a request is kept out of by just one rival, who might move.
import ./geometry { Rect }
import ./hall { Booth }
import ./layout { Layout, only_the_rival_was_in_the_way }

// Whether `places` suit `booth`, and include each in which nobody but `rival` is in its way.
pub spec fn are_blocked_by(layout: Layout, booth: Booth, rival: Booth, places: [Rect]) -> Bool {
  suitable = layout.suitable[booth].value
  (every place in places { suitable.has(place) }) and every place in suitable {
    if layout.has_no_obstacle_but(rival, booth, place) { places.has(place) }
  }
}

// The rivals that may move for `booth`, each with the places that its leaving might free. So a
// request with many rivals searches the hall once, and not once for each.
pub fn rivals_in_the_way(layout: Layout, booth: Booth) -> Map<Booth, List<Rect>> {
  proved require booth < layout.places.size and layout.places[booth] is none
  proved require layout.has_no_room_for(booth)
  claim every rival, places in result {
    rival < layout.places.size
      and layout.may_move_for(booth, rival)
      and are_blocked_by(layout, booth, rival, places)
  }

  claim every rival in 0..layout.places.size {
    if layout.may_move_for(booth, rival) and not result.has(rival) {
      layout.has_no_room_by_moving(booth, rival)
    }
  }

  movable = movable_rivals(layout, booth)
  var found = Map<Booth, List<Rect>>()
  if movable.is_empty() { return found }

  var clearances = layout.clearances(booth)
  suitable = layout.suitable[booth].value
  for at, place in suitable {
    invariant every rival, places in found {
      movable.has(rival) and every each in places { suitable.has(each) }
    }

    invariant every done in suitable[..at] {
      every rival in movable {
        if layout.has_no_obstacle_but(rival, booth, done) {
          found.get(rival) is some(places) and places.has(done)
        }
      }
    }

    // A move can only free a place that has one obstacle.
    rival = layout.obstacle(booth, place, edit clearances)?.booth() else continue
    if not clearances.bar_without(rival, place) and movable.has(rival) {
      found.get_or_insert(rival, []).push(place)
    }
  }

  // A place that a move would give the booth has no other obstacle, so the loop came to it.
  prove every rival in movable {
    every other: Layout {
      if other.fits_both(layout, booth, rival) and other.places[booth] is some(place) {
        found.get(rival) is some(places) and places.has(place)
      }
    }
  } by {
    if other.places[booth] is some(place) {
      only_the_rival_was_in_the_way(layout, other, booth, rival, place)
    }
  }

  prove every rival in 0..layout.places.size {
    if movable.has(rival) and not found.has(rival) { layout.has_no_room_by_moving(booth, rival) }
  }

  found
}

fn movable_rivals(layout: Layout, booth: Booth) -> Set<Booth> {
  proved require booth < layout.places.size
  claim every rival: Booth {
    result.has(rival) == (rival < layout.places.size and layout.may_move_for(booth, rival))
  }

  rivals = layout.separations[booth].filter_map(each => each.other_than(booth))
  prove every rival: Booth { rivals.has(rival) == layout.hall.are_rivals(booth, rival) }
  Set.of(rivals.filter(rival => {
    layout.places[rival] is not none and layout.hall.requests[rival].confirmed is none
  }))
}
