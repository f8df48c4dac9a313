// A place for a booth, with all that decides its rank.
import ./geometry { Rect }
import ./layout { Layout }

pub data Candidate { place: Rect, score: Score }

pub data Score {
  cost: Int,  // the usable squares that a booth would stand on or turn to scrap
  open_count: Int,
  exposed: Int,  // how much of its outline borders free floor
}

// Lower is better. Of the places that leave as much floor, it prefers one that saves the corners
// for others, and then a snug one, which keeps the rest of the floor in large pieces.
pub fn Candidate.order(self) -> (Int, Int, Int, Int, Int, Int) {
  (@score.cost, @score.open_count, @score.exposed, @place.top, @place.left, @place.bottom)
}

pub fn Candidate.beats(self, leader: Candidate?) -> Bool {
  if leader is some(other) { @order() < other.order() } else { true }
}

pub fn Score.of(layout: Layout, place: Rect, cost: Int) -> Score {
  claim result.cost == cost

  Score {
    cost,
    open_count: layout.hall.floor.open_count(place),
    exposed: exposed_length(layout, place),
  }
}

fn exposed_length(layout: Layout, place: Rect) -> Int {
  var length = 0
  for x in place.left..place.right {
    for y in [place.top - 1, place.bottom] {
      if layout.is_free(x, y) { length += 1 }
    }
  }

  for y in place.top..place.bottom {
    for x in [place.left - 1, place.right] {
      if layout.is_free(x, y) { length += 1 }
    }
  }

  length
}
