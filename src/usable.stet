// Measures the floor that could still be rented out.
//
// A free square is usable if some booth could cover it that is no smaller than the hall's smallest
// size, stands on free floor, has an open side and doesn't straddle a reserved zone's edge. Those
// are the squares that a lane reaches, from any of the four sides (see lanes.stet). A new booth
// only shortens the lanes that it crosses, so what it costs can be worked out without looking at
// the rest of the hall.
import ./approach { Approach, Undo, reached_means_rentable }
import ./floor { Floor, Side }
import ./geometry { Rect, Shape }
import ./ground { Ground }
import ./layout { Layout }
import ./tally { Tally, squares_are_counted }

pub type UsableFloor {
  pub readonly ground: ProofOnly<Ground>,  // what this is a measure of
  tally: Tally,
  approaches: List<Approach>,  // by Side
  undos: List<Undo>,           // one for each approach, kept so that `left_by` needn't allocate
}
  claim @approaches.size == 4 and @undos.size == 4
  claim every approach in @approaches { approach.is_measured() }
  claim every at, approach in @approaches { approach.describes(@ground, side_at(at)) }
  claim @tally.has_size(@ground.floor.width, @ground.floor.rows.size)
  claim is_tally_of(@tally, @approaches)

spec fn side_at(at: Int) -> Side {
  match at {
    0 => :north
    1 => :east
    2 => :south
    else => :west
  }
}

spec fn is_tally_of(tally: Tally, approaches: [Approach]) -> Bool {
  approaches.size == 4 and every x: Int, y: Int {
    tally.at(x, y)
      == approaches[0].share(x, y)
        + approaches[1].share(x, y)
        + approaches[2].share(x, y)
        + approaches[3].share(x, y)
  }
}

pub spec fn UsableFloor.measures(self, layout: Layout) -> Bool { @ground.is_like(layout.ground()) }

pub fn UsableFloor.of(layout: Layout) -> UsableFloor {
  claim result.measures(layout)

  var usable = UsableFloor.of_empty(layout.hall.floor, layout.hall.smallest)
  for at, place in layout.places {
    invariant usable.ground.is_like(Ground { ..layout.ground(), places: layout.places[..at] })

    if place is some(rect) { usable.occupy(rect) }
  }

  usable
}

fn UsableFloor.of_empty(floor: Floor, smallest: Shape) -> UsableFloor {
  claim identical(result.ground, Ground { floor, smallest, places: [] })

  var tally = Tally.new(floor.width, floor.height())
  approaches: List<Approach> = [
    Approach.of(floor, :north, smallest, edit tally),
    Approach.of(floor, :east, smallest, edit tally),
    Approach.of(floor, :south, smallest, edit tally),
    Approach.of(floor, :west, smallest, edit tally),
  ]

  UsableFloor {
    ground: proof_only(Ground { floor, smallest, places: [] }),
    tally,
    approaches,
    undos: List.filled(approaches.size, Undo.new()),
  }
}

pub fn UsableFloor.squares(self) -> Int {
  claim result == @ground.usable_squares() by { the_total_is_the_usable_floor(self) }

  @tally.squares
}

pub fn UsableFloor.has(self, x: Int, y: Int) -> Bool {
  claim result == @ground.is_usable(x, y) by { counted_means_usable(self, x, y) }

  @tally.has(x, y)
}

pub fn UsableFloor.count_in(self, place: Rect) -> Int {
  claim result == @ground.usable_in(place)

  var count = 0
  for y in place.top..place.bottom {
    spec above = count
    for x in place.left..place.right {
      invariant count == above + @ground.usable_in_row(y, place.left, x)

      if @has(x, y) { count += 1 }
    }
  }

  count
}

// Takes away `place`, which has to be plain floor.
pub fn UsableFloor.occupy(edit self, place: Rect) {
  proved require @ground.floor.is_all_floor(place)
  claim identical(@ground, (old @ground).adding(place))
  claim every side in 0..4 {
    @approaches[side].can_restore(@undos[side], (old @approaches)[side])
  }

  for side in 0..4 {
    invariant every each in 0..4 {
      @approaches[each].describes(
        if each < side { @ground.adding(place) } else { @ground },
        side_at(each),
      )
    }

    @approaches[side].cut(place, edit @tally, edit @undos[side], @ground)
  }

  @ground = proof_only(@ground.adding(place))
}

// How many squares would be usable with a booth at `place`. It leaves everything as it was.
pub fn UsableFloor.left_by(edit self, place: Rect) -> Int {
  proved require @ground.floor.is_all_floor(place)
  claim result == @ground.adding(place).usable_squares()
  claim identical(@ground, old @ground)

  spec before = self
  @occupy(place)
  left = @squares()
  for side in 0..4 {
    @approaches[side].restore(@undos[side], edit @tally, proof_only(before.approaches[side]))
  }

  @ground = proof_only(before.ground)
  left
}

proof fn counted_means_usable(usable: UsableFloor, x: Int, y: Int) {
  require 0 <= x < usable.ground.floor.width and 0 <= y < usable.ground.floor.rows.size
  claim (usable.tally.at(x, y) > 0) == usable.ground.is_usable(x, y)

  reached_means_rentable(usable.approaches[0], usable.ground, :north, x, y)
  reached_means_rentable(usable.approaches[1], usable.ground, :east, x, y)
  reached_means_rentable(usable.approaches[2], usable.ground, :south, x, y)
  reached_means_rentable(usable.approaches[3], usable.ground, :west, x, y)
}

proof fn the_total_is_the_usable_floor(usable: UsableFloor) {
  claim usable.tally.squares == usable.ground.usable_squares()

  (width, height) = (usable.ground.floor.width, usable.ground.floor.rows.size)
  squares_are_counted(usable.tally, width, height)
  prove every y in 0..height {
    usable.tally.reached_in_row(y, width) == usable.ground.usable_in_row(y, 0, width)
  } by {
    prove every x in 0..width { (usable.tally.at(x, y) > 0) == usable.ground.is_usable(x, y) } by {
      counted_means_usable(usable, x, y)
    }
  }
}
