// All the lanes of booths that would open on one side.
part proofs/approach

import ./floor { Floor, Side, ZoneId }
import ./geometry { Rect, Shape }
import ./ground { Ground, is_taken }
import ./lanes { Bundle, Smallest }
import ./tally { Tally }
import ./view { View, a_booth_is_the_same_in_any_view }

// Each grid is by the view's row and column. A lane's depth and reach are kept at its mouth, and
// any other square has 0 for both.
pub type Approach {
  view: View,
  smallest: Smallest,
  mouths: List<List<Size?>>,  // the mouth's row, for the lane that crossed here in the empty hall
  reserved: List<List<ZoneId?>>,  // the zone that each square is reserved for
  depths: List<List<Size>>,
  reaches: List<List<Size>>,
}
  claim @mouths.size == @view.rows() and every row in @mouths { row.size == @view.columns() }
  claim @reserved.size == @view.rows() and every row in @reserved { row.size == @view.columns() }
  claim @depths.size == @view.rows() and every row in @depths { row.size == @view.columns() }
  claim @reaches.size == @view.rows() and every row in @reaches { row.size == @view.columns() }
  claim every row in 0..@view.rows() {
    every column in 0..@view.columns() {
      (if @mouths[row][column] is some(mouth) { mouth <= row })
        and is_one_lane(@mouths, row, column, @depths[row][column])
        and is_one_lane(@mouths, row, column, @reaches[row][column])
    }
  }

// Whether the first `length` squares from a mouth were all in its lane in the empty hall.
spec fn is_one_lane(mouths: [List<Size?>], mouth: Int, column: Int, length: Int) -> Bool {
  0 <= mouth < mouths.size
    and 0 <= column < mouths[mouth].size
    and every row in mouth..mouth + length {
      row < mouths.size
        and column < mouths[row].size
        and mouths[row][column] is some(it)
        and it == mouth
    }
}

// What this side adds to a square's tally: 1 if a lane reaches it, and otherwise 0.
pub spec fn Approach.share(self, x: Int, y: Int) -> Int {
  (column, row) = (@view.column_of(x, y), @view.row_of(x, y))
  if not (0 <= row < @view.rows() and 0 <= column < @view.columns()) { return 0 }
  if @mouths[row][column] is some(mouth) and row < mouth + @reaches[mouth][column] { 1 } else { 0 }
}

// Whether `tally` has gained and lost just the squares that this side has since `earlier`.
pub spec fn Approach.is_tallied(
  self,
  tally: Tally,
  earlier: Approach,
  earlier_tally: Tally,
) -> Bool {
  tally.has_size_of(earlier_tally) and every x: Int, y: Int {
    tally.at(x, y) - @share(x, y) == earlier_tally.at(x, y) - earlier.share(x, y)
  }
}

spec fn Approach.has_hall_of(self, other: Approach) -> Bool {
  @view == other.view
    and @smallest == other.smallest
    and identical(@mouths, other.mouths)
    and identical(@reserved, other.reserved)
}

// Whether each lane's reach is the right one for the depths.
pub spec fn Approach.is_measured(self) -> Bool {
  every mouth in 0..@view.rows() {
    every column in 0..@view.columns() {
      lanes.is_reach(@depths[mouth], @reserved[mouth], @smallest, column, @reaches[mouth][column])
    }
  }
}

// Whether a lane starts at an aisle and ends at the first square that isn't free, or that's
// across a reserved zone's edge.
spec fn is_depth(
  floor: Floor,
  places: [Rect?],
  view: View,
  mouth: Int,
  column: Int,
  depth: Int,
) -> Bool {
  if not view.shows(floor, column, mouth - 1, :aisle) { return depth == 0 }
  (every row in mouth..mouth + depth { view.continues(floor, places, column, mouth, row) })
    and not view.continues(floor, places, column, mouth, mouth + depth)
}

// Whether these are the lanes that `ground` has on one side.
pub spec fn Approach.describes(self, ground: Ground, side: Side) -> Bool {
  @view.side == side
    and @view.is_of(ground.floor)
    and @smallest == Smallest.of(ground.smallest)
    and every mouth in 0..@view.rows() {
      every column in 0..@view.columns() {
        is_depth(ground.floor, ground.places, @view, mouth, column, @depths[mouth][column])
          and @reserved[mouth][column] == @view.reservation(ground.floor, column, mouth)
      }
    }
}

// A lane's depth or reach, as it was before a change.
data Change { mouth: Size, column: Size, was: Size }

// What a cut changed, oldest first.
pub type Undo { depths: List<Change> = [], reaches: List<Change> = [] }

// What a lane's depth or reach would be, if it's `now` and `changes` were undone.
spec fn undone(changes: [Change], mouth: Int, column: Int, now: Int) -> Int {
  last = changes.last() else return now
  before = if last.mouth == mouth and last.column == column { last.was } else { now }
  undone(changes[..changes.size - 1], mouth, column, before)
}

spec fn Approach.leads_back(
  self,
  changes: [Change],
  now: [List<Size>],
  earlier: [List<Size>],
) -> Bool {
  (every change in changes {
    is_one_lane(@mouths, change.mouth, change.column, change.was)
  })
    and now.size == earlier.size
    and every mouth in 0..now.size {
      now[mouth].size == earlier[mouth].size and every column in 0..now[mouth].size {
        undone(changes, mouth, column, now[mouth][column]) == earlier[mouth][column]
      }
    }
}

// Whether `undo` would turn this back into `earlier`.
pub spec fn Approach.can_restore(self, undo: Undo, earlier: Approach) -> Bool {
  @has_hall_of(earlier)
    and @leads_back(undo.depths, @depths, earlier.depths)
    and @leads_back(undo.reaches, @reaches, earlier.reaches)
}

pub fn Undo.new() -> Undo { Undo {} }

// Finds the lanes of an empty hall, and adds the squares that they reach to `tally`.
pub fn Approach.of(floor: Floor, side: Side, smallest: Shape, edit tally: Tally) -> Approach {
  claim result.describes(Ground { floor, smallest, places: [] }, side)
  claim result.is_measured()
  claim tally.has_size_of(old tally)
  claim every x: Int, y: Int { tally.at(x, y) == (old tally).at(x, y) + result.share(x, y) }

  var approach = Approach.unmeasured(floor, side, smallest)
  spec unmeasured = approach
  for mouth in 0..approach.view.rows() {
    for column in 0..approach.view.columns() {
      invariant approach.is_tallied(tally, unmeasured, old tally)
      invariant every row in 0..approach.view.rows() {
        every each in 0..approach.view.columns() {
          if row < mouth or (row == mouth and each < column) {
            lanes.is_reach(
              approach.depths[row],
              approach.reserved[row],
              approach.smallest,
              each,
              approach.reaches[row][each],
            )
          }
        }
      }

      reach =
        lanes.measure(approach.depths[mouth], approach.reserved[mouth], approach.smallest, column)
      approach.set_reach(mouth, column, reach, edit tally)
    }
  }

  approach
}

// Finds the lanes and their depths, but not yet their reaches.
fn Approach.unmeasured(floor: Floor, side: Side, smallest: Shape) -> Approach {
  claim result.describes(Ground { floor, smallest, places: [] }, side)
  claim every x: Int, y: Int { result.share(x, y) == 0 }

  view = View { side, width: floor.width, height: floor.height() }
  (rows, columns) = (view.rows(), view.columns())
  depths = List.filled_by(rows, row => {
    List.filled_by(columns, column => empty_depth(floor, view, row, column))
  })

  reserved = List.filled_by(rows, row => {
    List.filled_by(columns, column => view.reserved_for(floor, column, row))
  })

  var mouths: List<List<Size?>> = List.filled(rows, List.filled(columns, none))
  for row in 0..rows {
    for column in 0..columns {
      invariant mouths.size == rows and every each in mouths { each.size == columns }
      invariant every down in 0..rows {
        every across in 0..columns {
          (if mouths[down][across] is some(mouth) { mouth <= down })
            and if down < row or (down == row and across < column) {
              every mouth in 0..down + 1 {
                if down < mouth + depths[mouth][across] { mouths[down][across] == mouth }
              }
            }
        }
      }

      if depths[row][column] > 0 {
        mouths[row][column] = row
      } else if row > 0 and view.at(floor, column, row) == :floor {
        mouths[row][column] = mouths[row - 1][column]
      }
    }
  }

  Approach {
    view,
    smallest: Smallest.of(smallest),
    mouths,
    reserved,
    depths,
    reaches: List.filled(rows, List.filled(columns, 0)),
  }
}

fn empty_depth(floor: Floor, view: View, mouth: Size, column: Size) -> Size {
  proved require view.is_of(floor)
  claim is_depth(floor, [], view, mouth, column, result)

  if view.at(floor, column, mouth - 1) != :aisle { return 0 }
  zone = view.reserved_for(floor, column, mouth)
  var depth: Size = 0
  while view.at(floor, column, mouth + depth) == :floor
      and view.reserved_for(floor, column, mouth + depth) == zone {
    invariant every row in mouth..mouth + depth { view.continues(floor, [], column, mouth, row) }

    depth += 1
  }

  depth
}

// Ends each lane where it meets `place`, which has to be plain floor, and notes in `undo` how to
// put them back.
pub fn Approach.cut(
  edit self,
  place: Rect,
  edit tally: Tally,
  edit undo: Undo,
  ground: ProofOnly<Ground>,
) {
  proved require @describes(ground, @view.side) and ground.floor.is_all_floor(place)
  proved require @is_measured()
  claim @describes(ground.adding(place), @view.side)
  claim @is_measured()
  claim @is_tallied(tally, old self, old tally)
  claim @can_restore(undo, old self)

  undo.depths.clear()
  undo.reaches.clear()
  turned = @view.turn(place)
  Rect { left, top, right, .. } = turned
  for column in left..right {
    invariant every row in 0..@view.rows() {
      every each in 0..@view.columns() {
        before = (old @depths)[row][each]
        @depths[row][each]
          == if left <= each < column and row <= top < row + before { top - row } else { before }
      }
    }

    invariant @can_restore(undo, old self)

    mouth = @mouths[top][column] else continue
    was = @depths[mouth][column]
    if top - mouth >= was { continue }

    undo.depths.push(Change { mouth, column, was })
    @shorten(mouth, column, top - mouth, edit tally, edit undo.reaches)
  }

  prove every mouth in 0..@view.rows() {
    every column in 0..@view.columns() {
      is_depth(
        ground.floor,
        ground.adding(place).places,
        @view,
        mouth,
        column,
        @depths[mouth][column],
      )
    }
  } by {
    a_booth_ends_a_lane(
      ground,
      @view,
      place,
      turned,
      mouth,
      column,
      (old @depths)[mouth][column],
      @depths[mouth][column],
    )
  }
}

// Shortens a lane, and measures it again along with each that could have shared a booth with it.
fn Approach.shorten(
  edit self,
  mouth: Size,
  shortened: Size,
  depth: Size,
  edit tally: Tally,
  edit changes: List<Change>,
) {
  proved require mouth < @view.rows() and shortened < @view.columns()
  proved require @is_measured() and depth <= @depths[mouth][shortened]
  claim @is_measured() and @has_hall_of(old self)
  claim is_set(old @depths, @depths, mouth, shortened, depth)
  claim @is_tallied(tally, old self, old tally)
  claim every earlier: Approach {
    if (old self).leads_back(old changes, old @reaches, earlier.reaches) {
      @leads_back(changes, @reaches, earlier.reaches)
    }
  }

  @depths[mouth][shortened] = depth
  (first, end) = lanes.around(@depths[mouth], @smallest, shortened)

  // The other lanes needn't be measured again.
  prove every lane in 0..@view.columns() {
    if lane < first or lane >= end {
      lanes.is_reach(@depths[mouth], @reserved[mouth], @smallest, lane, @reaches[mouth][lane])
    }
  } by {
    // These lanes are too far from those that were shortened to be affected.
    lanes.far_lane_keeps_its_reach(
      (old @depths)[mouth],
      @depths[mouth],
      @reserved[mouth],
      @smallest,
      shortened,
      first,
      end,
      lane,
      @reaches[mouth][lane],
    )
  }

  for column in first..end {
    invariant every row in 0..@view.rows() {
      every lane in 0..@view.columns() {
        if row != mouth or lane < column or lane >= end {
          lanes.is_reach(@depths[row], @reserved[row], @smallest, lane, @reaches[row][lane])
        }
      }
    }

    was = @reaches[mouth][column]
    reach = lanes.measure(@depths[mouth], @reserved[mouth], @smallest, column)
    if reach != was {
      changes.push(Change { mouth, column, was })
      @set_reach(mouth, column, reach, edit tally)
    }
  }
}

// Puts the lanes back as they were before the latest cut.
pub fn Approach.restore(edit self, undo: Undo, edit tally: Tally, earlier: ProofOnly<Approach>) {
  proved require @can_restore(undo, earlier)
  claim identical(self, earlier)
  claim @is_tallied(tally, old self, old tally)

  for at, change in reverse undo.depths {
    invariant @leads_back(undo.depths[..at], @depths, earlier.depths)

    @depths[change.mouth][change.column] = change.was
  }

  prove identical(@depths, earlier.depths)
  for at, change in reverse undo.reaches {
    invariant @leads_back(undo.reaches[..at], @reaches, earlier.reaches)

    @set_reach(change.mouth, change.column, change.was, edit tally)
  }
}

// Changes a lane's reach, and counts the squares that it stops or starts reaching.
fn Approach.set_reach(edit self, mouth: Size, column: Size, reach: Size, edit tally: Tally) {
  proved require is_one_lane(@mouths, mouth, column, reach)
  claim @has_hall_of(old self) and identical(@depths, old @depths)
  claim is_set(old @reaches, @reaches, mouth, column, reach)
  claim @is_tallied(tally, old self, old tally)

  was = replace(edit @reaches[mouth][column], reach)
  for row in mouth + min(was, reach)..mouth + max(was, reach) {
    invariant tally.has_size_of(old tally) and every x: Int, y: Int {
      is_done =
        @view.column_of(x, y) == column and mouth + min(was, reach) <= @view.row_of(x, y) < row
      tally.at(x, y)
        == (old tally).at(x, y) + if not is_done { 0 } else if reach > was { 1 } else { -1 }
    }

    square = @view.square(column, row)
    if reach > was { tally.add(square.0, square.1) } else { tally.remove(square.0, square.1) }
  }
}

// Whether `after` is `before`, with `value` for one lane.
spec fn is_set(
  before: [List<Size>],
  after: [List<Size>],
  mouth: Int,
  column: Int,
  value: Int,
) -> Bool {
  0 <= mouth < before.size
    and 0 <= column < before[mouth].size
    and after.size == before.size
    and every row in 0..after.size {
      (row == mouth or identical(after[row], before[row]))
        and after[row].size == before[row].size
        and every each in 0..after[row].size {
          after[row][each]
            == if row == mouth and each == column { value } else { before[row][each] }
        }
    }
}
