// Measures the floor that could still be rented out.
//
// A free square is usable if some booth could cover it that is no smaller than the hall's smallest
// size, stands on free floor and has an open side. Those are the squares that a lane reaches, from
// any of the four sides (see lanes.stet). A new booth only shortens the lanes that it crosses, so
// what it costs can be worked out without looking at the rest of the hall.
import ./approach { Approach, Undo }
import ./floor { Floor, Side }
import ./geometry { Rect, Shape }
import ./lanes { Smallest }
import ./layout { Layout }
import ./tally { Tally }

pub type UsableFloor {
  tally: Tally,
  approaches: List<Approach>,  // by Side
  undos: List<Undo>,           // one for each approach, kept so that a trial needn't allocate
}

pub fn UsableFloor.of(layout: Layout) -> UsableFloor {
  var usable = UsableFloor.of_empty(layout.hall.floor, layout.hall.smallest)
  for place in layout.places {
    if place is some(rect) { usable.occupy(rect) }
  }

  usable
}

fn UsableFloor.of_empty(floor: Floor, smallest: Shape) -> UsableFloor {
  var tally = Tally.new(floor.width, floor.height()), approaches = List<Approach>()
  for side in Side.all {
    approaches.push(Approach.of(floor, side, Smallest.of(smallest), edit tally))
  }

  UsableFloor { tally, approaches, undos: List.filled(approaches.size, Undo.new()) }
}

pub fn UsableFloor.squares(self) -> Int { @tally.squares }

pub fn UsableFloor.has(self, x: Int, y: Int) -> Bool { @tally.has(x, y) }

pub fn UsableFloor.count_in(self, place: Rect) -> Int {
  var count = 0
  for y in place.top..place.bottom {
    for x in place.left..place.right {
      if @has(x, y) { count += 1 }
    }
  }

  count
}

// Takes away `place`, which has to be plain floor.
pub fn UsableFloor.occupy(edit self, place: Rect) {
  for side in 0..@approaches.size { @approaches[side].cut(place, edit @tally, edit @undos[side]) }
}

// How many squares would be usable with a booth at `place`. It leaves everything as it was.
pub fn UsableFloor.left_by(edit self, place: Rect) -> Int {
  @occupy(place)
  left = @tally.squares
  for side in 0..@approaches.size { @approaches[side].restore(@undos[side], edit @tally) }
  left
}
