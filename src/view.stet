// The hall as it looks from one side, so that a booth which opens on that side opens at the top.
// A view has columns and rows, where the hall itself has x and y.
import ./floor { Side }
import ./geometry { Rect }

// `width` and `height` are the hall's.
pub data View { side: Side, width: Size, height: Size }

pub fn View.columns(self) -> Size {
  if @side is :north | :south { @width } else { @height }
}

pub fn View.rows(self) -> Size {
  if @side is :north | :south { @height } else { @width }
}

// Returns the x and y of a square, which may be outside the hall.
pub fn View.square(self, column: Int, row: Int) -> (Int, Int) {
  match @side {
    :north => (column, row)
    :east => (@width - 1 - row, column)
    :south => (column, @height - 1 - row)
    :west => (row, column)
  }
}

// Returns the columns and rows that a place in the hall has in this view.
pub fn View.turn(self, place: Rect) -> Rect {
  Rect { left, top, right, bottom } = place
  match @side {
    :north => place
    :east => Rect { left: top, top: @width - right, right: bottom, bottom: @width - left }
    :south => Rect { left, top: @height - bottom, right, bottom: @height - top }
    :west => Rect { left: top, top: left, right: bottom, bottom: right }
  }
}
