// Places all of a hall's requests. It's a heuristic, so another plan may fit more of them.
import ./hall { Booth }
import ./layout { Layout, more_booths_make_no_room }
import ./ranking
import ./usable { UsableFloor }

spec fn turns_nobody_away_needlessly(layout: Layout) -> Bool {
  every booth, place in layout.places {
    if place is none { layout.has_no_room_for(booth) }
  }
}

pub fn plan(confirmed: Layout) -> Layout {
  claim result.builds_on(confirmed)
  claim turns_nobody_away_needlessly(result)

  var order = hardest_first(confirmed)
  var best = place_in_order(confirmed, order)

  // Let those who were crowded out go first, for as long as that books more floor.
  while order.any(booth => is_crowded_out(confirmed, best, booth)) {
    invariant best.builds_on(confirmed) and turns_nobody_away_needlessly(best)
    invariant every booth, place in confirmed.places {
      if place is none { order.has(booth) }
    }

    order.sort_by(booth => best.places[booth] is not none)
    attempt = place_in_order(confirmed, order)
    if attempt.booked_squares() <= best.booked_squares() { break }
    best = attempt
  }

  best
}

// Whether a booth that `layout` leaves out would have had a place, but for the other new booths.
fn is_crowded_out(confirmed: Layout, layout: Layout, booth: Booth) -> Bool {
  layout.places[booth] is none and not confirmed.valid_places(booth).is_empty()
}

// The requests with the fewest places go first, or the others would use those places up.
fn hardest_first(confirmed: Layout) -> List<Booth> {
  claim every booth, place in confirmed.places {
    if place is none { result.has(booth) }
  }

  var waiting = List<Booth>(), choices = List.filled(confirmed.places.size, 0)
  for booth, place in confirmed.places {
    if place is none {
      waiting.push(booth)
      choices[booth] = confirmed.valid_places(booth).size
    }
  }

  waiting.sorted_by(booth => choices[booth])
}

// Gives each booth in turn its best place.
fn place_in_order(confirmed: Layout, order: [Booth]) -> Layout {
  claim result.builds_on(confirmed)
  claim every booth in order {
    result.places[booth] is not none or result.has_no_room_for(booth)
  }

  var layout = confirmed, usable = UsableFloor.of(confirmed)
  for at, booth in order {
    invariant usable.measures(layout)
    invariant every done in order[..at] {
      done < layout.places.size
        and (layout.places[done] is not none or layout.has_no_room_for(done))
    }

    place = ranking.best(layout, edit usable, booth) else continue
    spec before = layout
    layout.add(booth, place) catch _ { panic("the best place is a valid one") }
    proof more_booths_make_no_room(before, layout)
    usable.occupy(place)
  }

  layout
}
