// All the lanes of booths that would open on one side.
import ./floor { Floor, Side, Square }
import ./geometry { Rect }
import ./lanes { Smallest }
import ./tally { Tally }
import ./view { View }

// Each grid is by the view's row and column. A lane's depth and reach are kept at its mouth, and
// any other square has 0 for both.
pub type Approach {
  view: View,
  smallest: Smallest,
  mouths: List<List<Size?>>,  // the mouth's row, for the lane that crossed here in the empty hall
  depths: List<List<Size>>,
  reaches: List<List<Size>>,
}

// A lane's depth or reach, as it was before a change.
data Change { mouth: Size, column: Size, was: Size }

// What a cut changed, oldest first.
pub type Undo { depths: List<Change> = [], reaches: List<Change> = [] }

pub fn Undo.new() -> Undo { Undo {} }

// Finds the lanes of an empty hall, and adds the squares that they reach to `tally`.
pub fn Approach.of(floor: Floor, side: Side, smallest: Smallest, edit tally: Tally) -> Approach {
  var approach = Approach.unmeasured(floor, side, smallest)
  for mouth in 0..approach.view.rows() {
    for column in 0..approach.view.columns() {
      reach = lanes.measure(approach.depths[mouth], smallest, column)
      approach.set_reach(mouth, column, reach, edit tally)
    }
  }

  approach
}

// Finds the lanes and their depths, but not yet their reaches.
fn Approach.unmeasured(floor: Floor, side: Side, smallest: Smallest) -> Approach {
  view = View { side, width: floor.width, height: floor.height() }
  (rows, columns) = (view.rows(), view.columns())
  depths = List.filled_by(rows, row => {
    List.filled_by(columns, column => empty_depth(floor, view, row, column))
  })

  var mouths = List<List<Size?>>(), above: List<Size?> = List.filled(columns, none)
  for row in 0..rows {
    above = List.filled_by(columns, column => {
      if square_at(floor, view, column, row) != :floor { return none }
      if square_at(floor, view, column, row - 1) == :aisle { some(row) } else { above[column] }
    })

    mouths.push(above)
  }

  Approach { view, smallest, mouths, depths, reaches: List.filled(rows, List.filled(columns, 0)) }
}

fn empty_depth(floor: Floor, view: View, mouth: Size, column: Size) -> Size {
  if square_at(floor, view, column, mouth - 1) != :aisle { return 0 }
  var depth: Size = 0
  while square_at(floor, view, column, mouth + depth) == :floor { depth += 1 }
  depth
}

fn square_at(floor: Floor, view: View, column: Int, row: Int) -> Square {
  (x, y) = view.square(column, row)
  floor.at(x, y)
}

// Ends each lane where it meets `place`, which has to be plain floor, and notes in `undo` how to
// put them back.
pub fn Approach.cut(edit self, place: Rect, edit tally: Tally, edit undo: Undo) {
  undo.depths.clear()
  undo.reaches.clear()
  Rect { left, top, right, .. } = @view.turn(place)
  for column in left..right {
    mouth = @mouths[top][column] else continue
    was = @depths[mouth][column]
    if top - mouth >= was { continue }

    undo.depths.push(Change { mouth, column, was })
    @shorten(mouth, column, top - mouth, edit tally, edit undo.reaches)
  }
}

// Shortens a lane, and measures it again along with each that could have shared a booth with it.
fn Approach.shorten(
  edit self,
  mouth: Size,
  shortened: Size,
  depth: Size,
  edit tally: Tally,
  edit changes: List<Change>,
) {
  @depths[mouth][shortened] = depth
  (first, end) = lanes.around(@depths[mouth], @smallest, shortened)
  for column in first..end {
    (was, reach) = (@reaches[mouth][column], lanes.measure(@depths[mouth], @smallest, column))
    if reach != was {
      changes.push(Change { mouth, column, was })
      @set_reach(mouth, column, reach, edit tally)
    }
  }
}

// Puts the lanes back as they were before the latest cut.
pub fn Approach.restore(edit self, undo: Undo, edit tally: Tally) {
  for _, change in reverse undo.depths { @depths[change.mouth][change.column] = change.was }
  for _, change in reverse undo.reaches {
    @set_reach(change.mouth, change.column, change.was, edit tally)
  }
}

// Changes a lane's reach, and counts the squares that it stops or starts reaching.
fn Approach.set_reach(edit self, mouth: Size, column: Size, reach: Size, edit tally: Tally) {
  was = replace(edit @reaches[mouth][column], reach)
  for row in mouth + min(was, reach)..mouth + max(was, reach) {
    (x, y) = @view.square(column, row)
    if reach > was { tally.add(x, y) } else { tally.remove(x, y) }
  }
}
