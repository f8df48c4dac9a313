// Measures the floor that could still be rented out.
//
// A free square is usable if some booth could cover it that is no smaller than the hall's smallest
// size, stands on free floor and has an open side. Such a booth is a bundle of neighboring *lanes*.
// A lane is a line of free squares that runs straight in from an aisle, and its first square is its
// *mouth*. A new booth only shortens the lanes that it crosses, so what it costs can be worked out
// without looking at the rest of the hall.
import ./floor { Floor, Side }
import ./geometry { Rect, Shape }
import ./layout { Layout }

// A square's position in a grid that has a border one square wide, so that it always has neighbors.
type Cell = Int

data Lane {
  depth: Int = 0,  // how many free squares it has
  reach: Int = 0,  // how many of those a booth that opens at its mouth could cover
}

// All the lanes of booths that would open on one side.
data Approach {
  inward: Int,          // the step from a cell to the next one in its lane
  along: Int,           // the step from a mouth to the one beside it
  lanes: List<Lane>,    // by mouth, and empty for any other cell
  mouths: List<Cell?>,  // for each cell, the mouth of the lane that crossed it in the empty hall
}

// A lane as it was before a change.
data Undo { side: Side, mouth: Cell, lane: Lane }

pub type UsableFloor {
  pub readonly squares: Int,
  stride: Int,
  short_side: Int,
  long_side: Int,
  approaches: List<Approach>,  // by Side
  reached_by: List<u8>,        // how many lanes reach each cell
}

pub fn UsableFloor.of(layout: Layout) -> UsableFloor {
  var usable = UsableFloor.of_empty(layout.hall.floor, layout.hall.smallest)
  for place in layout.places {
    if place is some(rect) { usable.occupy(rect) }
  }

  usable
}

fn UsableFloor.of_empty(floor: Floor, smallest: Shape) -> UsableFloor {
  stride = floor.width + 2
  cell_count = stride * (floor.height() + 2)
  var usable = UsableFloor {
    squares: 0,
    stride,
    short_side: min(smallest.width, smallest.height),
    long_side: max(smallest.width, smallest.height),
    approaches: Side.all.map(side => Approach.of(floor, side, stride, cell_count)),
    reached_by: List.filled(cell_count, u8(0)),
  }

  for side in Side.all {
    for mouth in 0..cell_count { usable.set_lane(side, mouth, usable.measure(side, mouth)) }
  }

  usable
}

fn cell_at(stride: Int, x: Int, y: Int) -> Cell { (y + 1) * stride + x + 1 }

table inward_step(side: Side) -> (Int, Int) {
  :north => (0, 1)
  :east  => (-1, 0)
  :south => (0, -1)
  :west  => (1, 0)
}

// Finds the lanes and their depths, but not yet their reaches.
fn Approach.of(floor: Floor, side: Side, stride: Int, cell_count: Int) -> Approach {
  (dx, dy) = inward_step(side)
  var approach = Approach {
    inward: dy * stride + dx,
    along: if dx == 0 { 1 } else { stride },
    lanes: List.filled(cell_count, Lane {}),
    mouths: List.filled(cell_count, none),
  }

  for y in 0..floor.height() {
    for x in 0..floor.width {
      if floor.at(x - dx, y - dy) != :aisle { continue }
      mouth = cell_at(stride, x, y)
      edit depth = approach.lanes[mouth].depth
      while floor.at(x + depth * dx, y + depth * dy) == :floor {
        approach.mouths[mouth + depth * approach.inward] = mouth
        depth += 1
      }
    }
  }

  approach
}

pub fn UsableFloor.has(self, x: Int, y: Int) -> Bool { @reached_by[cell_at(@stride, x, y)] > 0 }

pub fn UsableFloor.count_in(self, place: Rect) -> Int {
  var count = 0
  for y in place.top..place.bottom {
    for x in place.left..place.right {
      if @has(x, y) { count += 1 }
    }
  }

  count
}

// Takes away `place`, which has to be free floor.
pub fn UsableFloor.occupy(edit self, place: Rect) { _ = @cut_lanes(place) }

// How many squares would be usable with a booth at `place`. It leaves everything as it was.
pub fn UsableFloor.left_by(edit self, place: Rect) -> Int {
  changes = @cut_lanes(place)
  left = @squares
  for _, change in reverse changes { @set_lane(change.side, change.mouth, change.lane) }
  left
}

fn UsableFloor.cut_lanes(edit self, place: Rect) -> List<Undo> {
  var changes = List<Undo>()
  for side in Side.all {
    first_cut = changes.size
    @shorten_lanes(side, place, edit changes)

    // The reaches are measured only now, since each depends on its neighbors' new depths.
    for index in first_cut..changes.size {
      @measure_around(side, changes[index].mouth, edit changes)
    }
  }

  changes
}

// Ends each of one side's lanes where it meets `place`.
fn UsableFloor.shorten_lanes(edit self, side: Side, place: Rect, edit changes: List<Undo>) {
  x = if side == :east { place.right - 1 } else { place.left }
  y = if side == :south { place.bottom - 1 } else { place.top }
  edit approach = @approaches[Int(side)]
  for offset in 0..side.length(place) {
    edge = cell_at(@stride, x, y) + offset * approach.along
    mouth = approach.mouths[edge] else continue
    depth = (edge - mouth) / approach.inward
    if depth < approach.lanes[mouth].depth {
      changes.push(Undo { side, mouth, lane: approach.lanes[mouth] })
      approach.lanes[mouth].depth = depth
    }
  }
}

// Measures a shortened lane again, along with each lane that could have shared a booth with it.
fn UsableFloor.measure_around(edit self, side: Side, cut: Cell, edit changes: List<Undo>) {
  @measure_again(side, cut, edit changes)
  along = @approaches[Int(side)].along
  for step in [-along, along] {
    for distance in 1..@long_side {
      mouth = cut + distance * step
      if @approaches[Int(side)].lanes[mouth].depth == 0 { break }
      @measure_again(side, mouth, edit changes)
    }
  }
}

fn UsableFloor.measure_again(edit self, side: Side, mouth: Cell, edit changes: List<Undo>) {
  (before, after) = (@approaches[Int(side)].lanes[mouth], @measure(side, mouth))
  if after == before { return }
  changes.push(Undo { side, mouth, lane: before })
  @set_lane(side, mouth, after)
}

// Works out a lane's reach. A bundle is as deep as its shallowest lane, so the deepest bundle of
// each width comes from always adding the deeper of its two neighbors.
fn UsableFloor.measure(self, side: Side, mouth: Cell) -> Lane {
  Approach { along, lanes, .. } = @approaches[Int(side)]
  depth = lanes[mouth].depth
  var first = mouth, last = mouth, width = 1, reach = depth
  while reach >= @short_side {
    if width >= @long_side or (width >= @short_side and reach >= @long_side) {
      return Lane { depth, reach }
    }

    (before, after) = (lanes[first - along].depth, lanes[last + along].depth)
    if before > after { first -= along } else { last += along }
    reach = min(reach, max(before, after))
    width += 1
  }

  Lane { depth, reach: 0 }
}

// Replaces a lane, and counts the squares that it stops or starts reaching.
fn UsableFloor.set_lane(edit self, side: Side, mouth: Cell, lane: Lane) {
  inward = @approaches[Int(side)].inward
  old_reach = replace(edit @approaches[Int(side)].lanes[mouth], lane).reach
  for distance in min(old_reach, lane.reach)..max(old_reach, lane.reach) {
    edit count = @reached_by[mouth + distance * inward]
    if lane.reach > old_reach {
      if count == 0 { @squares += 1 }
      count += 1
    } else {
      count -= 1
      if count == 0 { @squares -= 1 }
    }
  }
}
