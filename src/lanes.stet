// Works on one row of neighboring lanes, given as their depths and reservations.
//
// A *lane* is a line of free squares that runs straight in from an aisle, and its first square is
// its *mouth*. Its *depth* is how many squares it has, and its *reach* is how many of those a booth
// that opens at its mouth could cover. Such a booth is a *bundle* of neighboring lanes.
//
// No booth straddles a reserved zone's edge, so a lane ends there, and a bundle's lanes are all
// reserved for the same zone or for none. `reserved` says which, for each lane.
import ./floor { ZoneId }
import ./geometry { Length, Shape }

// The sides of the smallest booth that's worth renting out.
pub data Smallest { short: Length, long: Length } where short <= long

pub fn Smallest.of(shape: Shape) -> Smallest {
  Smallest { short: min(shape.width, shape.height), long: max(shape.width, shape.height) }
}

pub spec fn Smallest.fits_in(self, width: Int, depth: Int) -> Bool {
  (width >= @short and depth >= @long) or (width >= @long and depth >= @short)
}

// The first `depth` squares of each of the lanes first..end.
pub spec data Bundle { first: Int, end: Int, depth: Int }

// Whether `bundle` is free and undivided, is large enough for a booth, and has `lane` in it.
pub spec fn Bundle.serves(
  self,
  depths: [Size],
  reserved: [ZoneId?],
  smallest: Smallest,
  lane: Int,
) -> Bool {
  0 <= @first <= lane < @end <= depths.size
    and smallest.fits_in(@end - @first, @depth)
    and reserved.size == depths.size
    and every each in @first..@end { depths[each] >= @depth and reserved[each] == reserved[lane] }
}

// Whether the deepest bundle that serves `lane` is `reach` deep, counting 0 if there's none. A
// bundle never has to be wider than the smallest booth's long side, which is what keeps a change
// local.
pub spec fn is_reach(
  depths: [Size],
  reserved: [ZoneId?],
  smallest: Smallest,
  lane: Int,
  reach: Int,
) -> Bool {
  (reach == 0 or any bundle: Bundle {
    bundle.serves(depths, reserved, smallest, lane)
      and bundle.depth == reach
      and bundle.end - bundle.first <= smallest.long
  })
    and every bundle: Bundle {
      if bundle.serves(depths, reserved, smallest, lane) { bundle.depth <= reach }
    }
}

// Works out a lane's reach. A bundle is as deep as its shallowest lane, so the deepest bundle of
// each width comes from always adding the deeper of its two neighbors.
pub fn measure(depths: [Size], reserved: [ZoneId?], smallest: Smallest, lane: Size) -> Size {
  proved require reserved.size == depths.size
  claim is_reach(depths, reserved, smallest, lane, result)
  claim result <= depths[lane]

  var first = lane, end = lane + 1, reach = depths[lane]
  while reach >= smallest.short {
    // No narrower bundle is large enough, and none that's as wide is deeper.
    invariant every bundle: Bundle {
      if bundle.serves(depths, reserved, smallest, lane) {
        bundle.end - bundle.first >= end - first and bundle.depth <= reach
      }
    }

    width = end - first
    if width >= smallest.long or (width >= smallest.short and reach >= smallest.long) {
      prove Bundle { first, end, depth: reach }.serves(depths, reserved, smallest, lane)
      return reach
    }

    // There's no lane to add past the hall's edge, or past a reserved zone's.
    before = if first > 0 and reserved[first - 1] == reserved[lane] { depths[first - 1] } else { 0 }
    after = if end < depths.size and reserved[end] == reserved[lane] { depths[end] } else { 0 }
    if before > after { first -= 1 } else { end += 1 }
    reach = min(reach, max(before, after))
  }

  0
}

// Whether a bundle that has `lane`, and is no wider than it has to be, stays inside first..end.
pub spec fn is_around(depths: [Size], smallest: Smallest, lane: Int, first: Int, end: Int) -> Bool {
  0 <= first <= lane < end <= depths.size
    and (first == 0 or depths[first - 1] == 0 or lane - first + 1 >= smallest.long)
    and (end == depths.size or depths[end] == 0 or end - lane >= smallest.long)
}

// Returns the range of lanes whose reach may depend on `lane`.
pub fn around(depths: [Size], smallest: Smallest, lane: Size) -> (Size, Size) {
  require lane < depths.size
  claim is_around(depths, smallest, lane, result.0, result.1)

  var first = lane, end = lane + 1
  while lane - first + 1 < smallest.long and first > 0 and depths[first - 1] > 0 { first -= 1 }
  while end - lane < smallest.long and end < depths.size and depths[end] > 0 { end += 1 }
  (first, end)
}

// Shortening a lane doesn't change the reach of any lane but those around it.
pub proof fn far_lane_keeps_its_reach(
  before: [Size],
  after: [Size],
  reserved: [ZoneId?],
  smallest: Smallest,
  shortened: Int,
  first: Int,
  end: Int,
  lane: Int,
  reach: Int,
) {
  require is_around(after, smallest, shortened, first, end)
  require after.size == before.size and after[shortened] <= before[shortened]
  require every each in 0..after.size { each == shortened or after[each] == before[each] }
  require (lane < first or lane >= end) and is_reach(before, reserved, smallest, lane, reach)
  claim is_reach(after, reserved, smallest, lane, reach)

  // A narrow bundle that has this lane can't also have the shortened one.
  prove every bundle: Bundle {
    if bundle.serves(before, reserved, smallest, lane)
        and bundle.end - bundle.first <= smallest.long {
      bundle.serves(after, reserved, smallest, lane)
    }
  }
}
