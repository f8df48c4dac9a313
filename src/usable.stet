// Measures the floor that could still be rented out.
//
// A free square is usable if some booth could cover it that is no smaller than the hall's smallest
// size, stands on free floor and has an open side. Those are the squares that a lane reaches, from
// any of the four sides (see lanes.stet). A new booth only shortens the lanes that it crosses, so
// what it costs can be worked out without looking at the rest of the hall.
import ./approach { Approach, Undo }
import ./floor { Floor }
import ./geometry { Rect }
import ./lanes { Smallest }
import ./layout { Layout }
import ./tally { Tally }

pub type UsableFloor {
  tally: Tally,
  approaches: List<Approach>,  // by Side
  undos: List<Undo>,           // one for each approach, kept so that a trial needn't allocate
}
  claim @approaches.size == 4 and @undos.size == 4
  claim every approach in @approaches { approach.is_measured() }
  claim is_tally_of(@tally, @approaches)

spec fn is_tally_of(tally: Tally, approaches: [Approach]) -> Bool {
  approaches.size == 4 and every x: Int, y: Int {
    tally.at(x, y)
      == approaches[0].share(x, y)
        + approaches[1].share(x, y)
        + approaches[2].share(x, y)
        + approaches[3].share(x, y)
  }
}

pub fn UsableFloor.of(layout: Layout) -> UsableFloor {
  var usable = UsableFloor.of_empty(layout.hall.floor, Smallest.of(layout.hall.smallest))
  for place in layout.places {
    if place is some(rect) { usable.occupy(rect) }
  }

  usable
}

fn UsableFloor.of_empty(floor: Floor, smallest: Smallest) -> UsableFloor {
  var tally = Tally.new(floor.width, floor.height())
  approaches: List<Approach> = [
    Approach.of(floor, :north, smallest, edit tally),
    Approach.of(floor, :east, smallest, edit tally),
    Approach.of(floor, :south, smallest, edit tally),
    Approach.of(floor, :west, smallest, edit tally),
  ]

  UsableFloor { tally, approaches, undos: List.filled(approaches.size, Undo.new()) }
}

pub fn UsableFloor.squares(self) -> Int { @tally.squares }

pub fn UsableFloor.has(self, x: Int, y: Int) -> Bool { @tally.has(x, y) }

pub fn UsableFloor.count_in(self, place: Rect) -> Int {
  var count = 0
  for y in place.top..place.bottom {
    for x in place.left..place.right {
      if @has(x, y) { count += 1 }
    }
  }

  count
}

// Takes away `place`, which has to be plain floor.
pub fn UsableFloor.occupy(edit self, place: Rect) {
  claim @undos.size == 4
  claim every side in 0..4 {
    @approaches[side].can_restore(@undos[side], (old @approaches)[side])
  }

  for side in 0..4 {
    invariant @undos.size == 4 and is_tally_of(@tally, @approaches)
    invariant every each in 0..4 {
      @approaches[each].is_measured()
        and if each < side {
          @approaches[each].can_restore(@undos[each], (old @approaches)[each])
        } else {
          identical(@approaches[each], (old @approaches)[each])
        }
    }

    @approaches[side].cut(place, edit @tally, edit @undos[side])
  }
}

// How many squares would be usable with a booth at `place`. It leaves everything as it was.
pub fn UsableFloor.left_by(edit self, place: Rect) -> Int {
  claim identical(@approaches, old @approaches)

  spec before = self
  @occupy(place)
  left = @tally.squares
  for side in 0..4 {
    invariant @undos.size == 4 and is_tally_of(@tally, @approaches)
    invariant every each in 0..4 {
      if each < side {
        identical(@approaches[each], before.approaches[each])
      } else {
        @approaches[each].can_restore(@undos[each], before.approaches[each])
      }
    }

    @approaches[side].restore(@undos[side], edit @tally, proof_only(before.approaches[side]))
  }

  left
}
