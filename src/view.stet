// The hall as it looks from one side, so that a booth which opens on that side opens at the top.
// A view has columns and rows, where the hall itself has x and y.
import ./floor { Floor, Side, Square, ZoneId, undivided_means_reserved_alike }
import ./geometry { Rect }
import ./ground { Ground, is_taken }

// `width` and `height` are the hall's.
pub data View { side: Side, width: Size, height: Size }

pub fn View.columns(self) -> Size {
  if @side is :north | :south { @width } else { @height }
}

pub fn View.rows(self) -> Size {
  if @side is :north | :south { @height } else { @width }
}

pub spec fn View.is_of(self, floor: Floor) -> Bool {
  @width == floor.width and @height == floor.rows.size
}

pub spec fn View.x_of(self, column: Int, row: Int) -> Int {
  match @side {
    :north | :south => column
    :east => @width - 1 - row
    :west => row
  }
}

pub spec fn View.y_of(self, column: Int, row: Int) -> Int {
  match @side {
    :north => row
    :south => @height - 1 - row
    :east | :west => column
  }
}

pub spec fn View.column_of(self, x: Int, y: Int) -> Int {
  if @side is :north | :south { x } else { y }
}

pub spec fn View.row_of(self, x: Int, y: Int) -> Int {
  match @side {
    :north => y
    :east => @width - 1 - x
    :south => @height - 1 - y
    :west => x
  }
}

// Returns the x and y of a square, which may be outside the hall.
pub fn View.square(self, column: Int, row: Int) -> (Int, Int) {
  claim @column_of(result.0, result.1) == column and @row_of(result.0, result.1) == row

  match @side {
    :north => (column, row)
    :east => (@width - 1 - row, column)
    :south => (column, @height - 1 - row)
    :west => (row, column)
  }
}

pub spec fn View.shows(self, floor: Floor, column: Int, row: Int, square: Square) -> Bool {
  0 <= column < @columns()
    and 0 <= row < @rows()
    and floor.at(@x_of(column, row), @y_of(column, row)) == square
}

pub spec fn View.is_free(self, floor: Floor, places: [Rect?], column: Int, row: Int) -> Bool {
  @shows(floor, column, row, :floor)
    and not is_taken(places, @x_of(column, row), @y_of(column, row))
}

pub fn View.at(self, floor: Floor, column: Int, row: Int) -> Square {
  proved require @is_of(floor)
  claim (result == :floor) == @shows(floor, column, row, :floor)
  claim (result == :aisle) == @shows(floor, column, row, :aisle)

  (x, y) = @square(column, row)
  floor.at(x, y)
}

pub spec fn View.reservation(self, floor: Floor, column: Int, row: Int) -> ZoneId? {
  floor.reservation(@x_of(column, row), @y_of(column, row))
}

pub fn View.reserved_for(self, floor: Floor, column: Int, row: Int) -> ZoneId? {
  claim result == @reservation(floor, column, row)

  (x, y) = @square(column, row)
  floor.reserved_for(x, y)
}

// Whether a lane that starts at `mouth` could have a square, since it's free and reserved alike.
pub spec fn View.continues(
  self,
  floor: Floor,
  places: [Rect?],
  column: Int,
  mouth: Int,
  row: Int,
) -> Bool {
  @is_free(floor, places, column, row)
    and @reservation(floor, column, row) == @reservation(floor, column, mouth)
}

// Returns the columns and rows that a place in the hall has in this view.
pub fn View.turn(self, place: Rect) -> Rect {
  require place.right <= @width and place.bottom <= @height
  claim result.right <= @columns() and result.bottom <= @rows()
  claim every column: Int, row: Int {
    result.covers(column, row) == place.covers(@x_of(column, row), @y_of(column, row))
  }

  Rect { left, top, right, bottom } = place
  match @side {
    :north => place
    :east => Rect { left: top, top: @width - right, right: bottom, bottom: @width - left }
    :south => Rect { left, top: @height - bottom, right, bottom: @height - top }
    :west => Rect { left: top, top: left, right: bottom, bottom: right }
  }
}

// The place in the hall that has these columns and rows.
pub spec fn View.turn_back(self, turned: Rect) -> Rect {
  require turned.right <= @columns() and turned.bottom <= @rows()

  Rect { left, top, right, bottom } = turned
  match @side {
    :north => turned
    :east => Rect { left: @width - bottom, top: left, right: @width - top, bottom: right }
    :south => Rect { left, top: @height - bottom, right, bottom: @height - top }
    :west => Rect { left: top, top: left, right: bottom, bottom: right }
  }
}

// Whether a booth could stand in these columns and rows, and open at the top.
pub spec fn View.has_room_for(self, ground: Ground, turned: Rect) -> Bool {
  ground.is_large_enough(turned) and every column in turned.left..turned.right {
    @shows(ground.floor, column, turned.top - 1, :aisle)
      and every row in turned.top..turned.bottom {
        @is_free(ground.floor, ground.places, column, row)
          and @reservation(ground.floor, column, row)
            == @reservation(ground.floor, turned.left, turned.top)
      }
  }
}

pub proof fn a_booth_is_the_same_in_any_view(
  view: View,
  ground: Ground,
  turned: Rect,
  booth: Rect,
) {
  require view.is_of(ground.floor)
    and turned.right <= view.columns()
    and turned.bottom <= view.rows()
  require booth == view.turn_back(turned)
  claim view.has_room_for(ground, turned)
    == (ground.has_room_for(booth) and ground.floor.meets_aisle(booth, view.side))

  prove if view.has_room_for(ground, turned) {
    every x: Int, y: Int {
      if booth.covers(x, y) {
        view.is_free(ground.floor, ground.places, view.column_of(x, y), view.row_of(x, y))
      }
    }
  }

  if ground.floor.is_all_floor(booth) {
    (x, y) = (view.x_of(turned.left, turned.top), view.y_of(turned.left, turned.top))
    undivided_means_reserved_alike(ground.floor, booth, x, y)
  }
}
