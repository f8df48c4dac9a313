// Goes back over the requests that were left out, and moves a rival where that lets one in.
// steps.stet defines the terms that the claims use.
import ./blocked_places
import ./hall { Booth }
import ./layout { Layout }
import ./steps {
  is_settled_around_sponsors, makes_room, moves_no_sponsor, nobody_is_let_in_yet,
  one_more_is_let_in, only_a_sponsor_could_make_room, passes_over_no_sponsor,
}
import ./working_plan { WorkingPlan }

// Makes what room it can while every sponsor stays where it chose.
pub fn around_sponsors(tried: Layout) -> Layout {
  claim makes_room(tried, result) and moves_no_sponsor(tried, result)
  claim is_settled_around_sponsors(result)

  var rounds = Rounds.starting_from(tried, sponsors_may_move: false)
  rounds.finish()
  rounds.work.layout
}

// Nobody may be turned away for an unconfirmed rival's sake, even if that rival is a sponsor.
pub fn by_moving_sponsors(around: Layout) -> Layout {
  proved require is_settled_around_sponsors(around)
  claim makes_room(around, result)
  claim result.turns_nobody_away_needlessly() and result.turns_nobody_away_for_a_rival()

  if not around.hall.requests.any(request => request.is_sponsor) {
    proof nobody_is_let_in_yet(around)
    return around
  }

  var rounds = Rounds.starting_from(around, sponsors_may_move: true)
  rounds.finish()
  rounds.work.layout
}

// In a round, each request that's left out gets one chance to come in.
type Rounds { work: WorkingPlan, sponsors_may_move: Bool, start: ProofOnly<Layout> }
  claim makes_room(@start, @work.layout)
  claim @sponsors_may_move or moves_no_sponsor(@start, @work.layout)

// Whether `booth` has no place, and would have none if one of the rivals that may move did.
spec fn Rounds.is_stuck(self, booth: Booth) -> Bool {
  @work.layout.has_no_room_for(booth)
    and if @sponsors_may_move {
      @work.layout.has_no_rival_to_move(booth)
    } else {
      only_a_sponsor_could_make_room(@work.layout, booth)
    }
}

spec fn Rounds.are_over(self) -> Bool {
  every booth, place in @work.layout.places {
    if place is none { @is_stuck(booth) }
  }
}

fn Rounds.starting_from(start: Layout, sponsors_may_move: Bool) -> Rounds {
  claim identical(result.start, start) and result.sponsors_may_move == sponsors_may_move

  proof nobody_is_let_in_yet(start)
  Rounds { work: WorkingPlan.of(start), sponsors_may_move, start: proof_only(start) }
}

// Goes on until a whole round lets nobody in.
fn Rounds.finish(edit self) {
  claim @are_over()

  while @go_round() {}
}

// Returns whether anybody was let in.
fn Rounds.go_round(edit self) -> Bool {
  claim result or @are_over()

  var has_let_in = false
  queue = waiting_list(@work.layout)
  for at, booth in queue {
    invariant every each, place in @work.layout.places {
      if place is none { queue.has(each) }
    }

    invariant every i in at..queue.size { @work.layout.places[queue[i]] is none }
    invariant every done in queue[..at] {
      if @work.layout.places[done] is none and @work.layout.hall.is_sponsor(done) {
        @work.layout.has_no_room_for(done)
      }
    }

    invariant has_let_in or every done in queue[..at] { @is_stuck(done) }

    @let_in(booth)
    if @work.layout.places[booth] is not none {
      has_let_in = true

      // Floor that a move has freed goes to the sponsors first, in a new round.
      if has_room_for_a_sponsor(@work.layout, queue[..at]) { break }
    }
  }

  has_let_in
}

// Gives `booth` its best place, or else moves a rival for it.
fn Rounds.let_in(edit self, booth: Booth) {
  proved require booth < @work.layout.places.size and @work.layout.places[booth] is none
  proved require passes_over_no_sponsor(@work.layout, booth)
  claim @has_let_in_only(booth, old @work.layout)

  @work.take_turn(booth)
  if @work.layout.places[booth] is none { return @move_a_rival(booth) }
  proof one_more_is_let_in(@start, old @work.layout, booth, @work.layout)
}

// Whether nobody but `booth` has come in since `before`, and nothing has changed if it's stuck.
spec fn Rounds.has_let_in_only(self, booth: Booth, before: Layout) -> Bool {
  identical(@work.layout.hall, before.hall)
    and (every other, place in before.places {
      other == booth or (@work.layout.places[other] is none) == (place is none)
    })
    and if @work.layout.places[booth] is none {
      identical(@work.layout, before) and @is_stuck(booth)
    }
}

// Moves the first rival for which that lets `booth` in, if there is one.
fn Rounds.move_a_rival(edit self, booth: Booth) {
  proved require booth < @work.layout.places.size and @work.layout.places[booth] is none
  proved require passes_over_no_sponsor(@work.layout, booth) and @work.layout.has_no_room_for(booth)
  claim @has_let_in_only(booth, old @work.layout)

  spec before = @work.layout
  blocked = blocked_places.rivals_in_the_way(@work.layout, booth)
  rivals = @in_moving_order(blocked.keys())
  for at, rival in rivals {
    invariant identical(@work.layout, before)
    invariant every done in rivals[..at] { before.has_no_room_by_moving(booth, done) }

    prove every earlier in 0..before.places.size {
      if before.may_move_for(booth, earlier) and before.hall.moves_before(earlier, rival) {
        before.has_no_room_by_moving(booth, earlier)
      }
    }

    @work.move_for(booth, rival, blocked.get(rival) else panic("the rivals are its keys"))
    if @work.layout.places[booth] is not none {
      proof one_more_is_let_in(@start, before, booth, @work.layout)
      return
    }
  }
}

// Those of `rivals` that may move in these rounds, in the file's order but with sponsors last.
fn Rounds.in_moving_order(self, rivals: [Booth]) -> List<Booth> {
  proved require every rival in rivals { rival < @work.layout.places.size }
  claim every rival: Booth {
    result.has(rival)
      == (rivals.has(rival) and (@sponsors_may_move or not @work.layout.hall.is_sponsor(rival)))
  }

  claim every later in 0..result.size {
    every earlier in 0..later {
      not @work.layout.hall.moves_before(result[later], result[earlier])
    }
  }

  hall = @work.layout.hall
  rivals.sorted()
    .filter(rival => @sponsors_may_move or not hall.is_sponsor(rival))
    .sorted_by(rival => hall.is_sponsor(rival))
}

// The requests that have no place, with the sponsors first.
fn waiting_list(layout: Layout) -> List<Booth> {
  claim every booth in result { booth < layout.places.size }
  claim every booth, place in layout.places { result.has(booth) == (place is none) }
  claim every later in 0..result.size {
    every earlier in 0..later { layout.hall.goes_before(result[earlier], result[later]) }
  }

  layout.left_out().sorted_by(booth => not layout.hall.is_sponsor(booth))
}

// Whether one of `booths` is a sponsor that's left out, and has a valid place.
fn has_room_for_a_sponsor(layout: Layout, booths: [Booth]) -> Bool {
  claim result or every booth in booths {
    if layout.hall.is_sponsor(booth) and layout.places[booth] is none {
      layout.has_no_room_for(booth)
    }
  }

  booths.any(booth => {
    layout.hall.is_sponsor(booth)
      and layout.places[booth] is none
      and not layout.valid_places(booth).is_empty()
  })
}
