// Works on one row of neighboring lanes, given as their depths.
//
// A *lane* is a line of free squares that runs straight in from an aisle, and its first square is
// its *mouth*. Its *depth* is how many squares it has, and its *reach* is how many of those a booth
// that opens at its mouth could cover. Such a booth is a *bundle* of neighboring lanes.
import ./geometry { Length, Shape }

// The sides of the smallest booth that's worth renting out.
pub data Smallest { short: Length, long: Length } where short <= long

pub fn Smallest.of(shape: Shape) -> Smallest {
  Smallest { short: min(shape.width, shape.height), long: max(shape.width, shape.height) }
}

// Works out a lane's reach. A bundle is as deep as its shallowest lane, so the deepest bundle of
// each width comes from always adding the deeper of its two neighbors.
pub fn measure(depths: [Size], smallest: Smallest, lane: Size) -> Size {
  var first = lane, end = lane + 1, reach = depths[lane]
  while reach >= smallest.short {
    width = end - first
    if width >= smallest.long or (width >= smallest.short and reach >= smallest.long) {
      return reach
    }

    // There's no lane past the hall's edge.
    (before, after) = (depths.get(first - 1) else 0, depths.get(end) else 0)
    if before > after { first -= 1 } else { end += 1 }
    reach = min(reach, max(before, after))
  }

  0
}

// Returns the range of lanes whose reach may depend on `lane`.
pub fn around(depths: [Size], smallest: Smallest, lane: Size) -> (Size, Size) {
  var first = lane, end = lane + 1
  while lane - first + 1 < smallest.long and first > 0 and depths[first - 1] > 0 { first -= 1 }
  while end - lane < smallest.long and end < depths.size and depths[end] > 0 { end += 1 }
  (first, end)
}
