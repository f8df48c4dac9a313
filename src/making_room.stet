// Goes back over the requests that were left out, and moves a rival where that lets one in.
part of planner

// Nobody may be turned away for an unconfirmed rival's sake, even if that rival is a sponsor.
fn move_sponsors(around: Layout) -> Layout {
  proved require around.turns_nobody_away_needlessly()
  proved require every booth, place in around.places {
    if place is none { no_move_helps(around, booth, sponsors_may_move: false) }
  }

  claim result.turns_nobody_away_needlessly() and result.turns_nobody_away_for_a_rival()
  claim any late: Latecomers { lets_in(around, late.order, result) }
  claim result.takes_nothing_from(around) and moves_only_rivals(around, result, true)
  claim identical(result, around) or result.booked_area() > around.booked_area()
  claim if around.turns_nobody_away_for_a_rival() { identical(result, around) }

  if not around.hall.requests.any(request => request.is_sponsor) {
    prove lets_in(around, Latecomers { order: [] }.order, around)
    return around
  }

  make_room(around, sponsors_may_move: true)
}

fn make_room(tried: Layout, sponsors_may_move: Bool) -> Layout {
  claim result.turns_nobody_away_needlessly()
  claim every booth, place in result.places {
    if place is none { no_move_helps(result, booth, sponsors_may_move) }
  }

  claim any late: Latecomers { lets_in(tried, late.order, result) }
  claim result.takes_nothing_from(tried) and moves_only_rivals(tried, result, sponsors_may_move)
  claim identical(result, tried) or result.booked_area() > tried.booked_area()
  claim if tried.turns_nobody_away_needlessly() and tried.turns_nobody_away_for_a_rival() {
    identical(result, tried)
  }

  var work = WorkingPlan.of(tried)
  spec var late = Latecomers { order: [] }
  loop {
    invariant lets_in(tried, late.order, work.layout)
    invariant work.layout.takes_nothing_from(tried)
      and moves_only_rivals(tried, work.layout, sponsors_may_move)
    invariant if tried.turns_nobody_away_needlessly() and tried.turns_nobody_away_for_a_rival() {
      identical(work.layout, tried)
    }

    var has_let_in = false
    queue = waiting_list(work.layout)
    for at, booth in queue {
      invariant work.layout.takes_nothing_from(tried)
      invariant lets_in(tried, late.order, work.layout)
      invariant identical(work.layout, tried) or work.layout.booked_area() > tried.booked_area()
      invariant moves_only_rivals(tried, work.layout, sponsors_may_move)
      invariant if tried.turns_nobody_away_needlessly() and tried.turns_nobody_away_for_a_rival() {
        identical(work.layout, tried)
      }

      invariant every each, place in work.layout.places {
        if place is none { queue.has(each) }
      }

      invariant every i in at..queue.size { work.layout.places[queue[i]] is none }
      invariant every done in queue[..at] {
        if work.layout.places[done] is none and work.layout.hall.is_sponsor(done) {
          work.layout.has_no_room_for(done)
        }
      }

      invariant has_let_in or every done in queue[..at] {
        work.layout.has_no_room_for(done) and no_move_helps(work.layout, done, sponsors_may_move)
      }

      prove passes_over_no_sponsor(work.layout, booth)
      spec before = work.layout
      let_in(edit work, booth, sponsors_may_move)
      if work.layout.places[booth] is not none {
        has_let_in = true
        spec late = Latecomers { order: late.order + [booth] }
        proof more_booths_book_more(before, work.layout, booth)

        // Floor that a move has freed goes to the sponsors first.
        if has_room_for_a_sponsor(work.layout, queue[..at]) { break }
      }
    }

    if not has_let_in { return work.layout }
  }
}

// The requests that have no place, with the sponsors first.
fn waiting_list(layout: Layout) -> List<Booth> {
  claim every booth in result { booth < layout.places.size }
  claim every booth, place in layout.places { result.has(booth) == (place is none) }
  claim every later in 0..result.size {
    every earlier in 0..later { layout.hall.goes_before(result[earlier], result[later]) }
  }

  left_out(layout).sorted_by(booth => not layout.hall.is_sponsor(booth))
}

// Whether one of `booths` is a sponsor that's left out, and has a valid place.
fn has_room_for_a_sponsor(layout: Layout, booths: [Booth]) -> Bool {
  claim result or every booth in booths {
    if layout.hall.is_sponsor(booth) and layout.places[booth] is none {
      layout.has_no_room_for(booth)
    }
  }

  booths.any(booth => {
    layout.hall.is_sponsor(booth)
      and layout.places[booth] is none
      and not layout.valid_places(booth).is_empty()
  })
}

fn let_in(edit work: WorkingPlan, booth: Booth, sponsors_may_move: Bool) {
  require booth < work.layout.places.size and work.layout.places[booth] is none
  claim work.layout.takes_nothing_from(old work.layout)
    and moves_only_rivals(old work.layout, work.layout, sponsors_may_move)
  claim every other, place in (old work.layout).places {
    if place is none and other != booth { work.layout.places[other] is none }
  }

  claim if work.layout.places[booth] is none {
    identical(work.layout, old work.layout)
      and work.layout.has_no_room_for(booth)
      and no_move_helps(work.layout, booth, sponsors_may_move)
  } else {
    is_let_in(old work.layout, booth, work.layout)
  }

  work.take_turn(booth)
  if work.layout.places[booth] is none { move_a_rival(edit work, booth, sponsors_may_move) }
}

// Lets `booth` in by moving the first of its rivals for which that works, if there is one. Sponsors
// are tried last.
fn move_a_rival(edit work: WorkingPlan, booth: Booth, sponsors_may_move: Bool) {
  proved require booth < work.layout.places.size and work.layout.places[booth] is none
  proved require work.layout.has_no_room_for(booth)
  claim work.layout.takes_nothing_from(old work.layout)
    and moves_only_rivals(old work.layout, work.layout, sponsors_may_move)
  claim if work.layout.places[booth] is none {
    identical(work.layout, old work.layout) and no_move_helps(work.layout, booth, sponsors_may_move)
  } else {
    is_first_move(old work.layout, booth, work.layout)
  }

  blocked = blocked_places.rivals_in_the_way(work.layout, booth)
  rivals = blocked.keys()
    .sorted()
    .filter(rival => sponsors_may_move or not work.layout.hall.is_sponsor(rival))
    .sorted_by(rival => work.layout.hall.is_sponsor(rival))

  // The rivals are in the order in which they should move, and none is missing that could help.
  prove every later in 0..rivals.size {
    every earlier in 0..later {
      not work.layout.hall.moves_before(rivals[later], rivals[earlier])
    }
  }

  prove every rival, _ in blocked {
    if sponsors_may_move or not work.layout.hall.is_sponsor(rival) { rivals.has(rival) }
  }

  for at, rival in rivals {
    invariant identical(work.layout, old work.layout)
    invariant every tried in rivals[..at] { work.layout.has_no_room_by_moving(booth, tried) }

    prove every earlier in 0..work.layout.places.size {
      if work.layout.may_move_for(booth, earlier)
          and work.layout.hall.moves_before(earlier, rival) {
        work.layout.has_no_room_by_moving(booth, earlier)
      }
    }

    places = blocked.get(rival) else panic("the rivals are its keys")
    work.move_for(booth, rival, places)
    if work.layout.places[booth] is not none { return }
  }
}
