// Rectangles on the hall's grid. Columns (x) and rows (y) count from 0 at the north-west corner.

// A number of squares along a line.
pub type Length = Int where it >= 1

// The size of a booth, which may stand either way round.
pub data Shape { width: Length, height: Length }

pub fn Shape.text(self) -> Text { "{@width}x{@height}" }

// The squares in the columns left..right and the rows top..bottom, which exclude their ends.
pub data Rect { left: Size, top: Size, right: Size, bottom: Size } where left < right, top < bottom

pub fn Rect.width(self) -> Length { @right - @left }
pub fn Rect.height(self) -> Length { @bottom - @top }
pub fn Rect.area(self) -> Int { @width() * @height() }

pub spec fn Rect.covers(self, x: Int, y: Int) -> Bool {
  @left <= x < @right and @top <= y < @bottom
}

pub spec fn share_a_square(a: Rect, b: Rect) -> Bool {
  a.left < b.right and b.left < a.right and a.top < b.bottom and b.top < a.bottom
}

pub fn Rect.overlaps(self, other: Rect) -> Bool {
  claim result == share_a_square(self, other)

  max(@left, other.left) < min(@right, other.right)
    and max(@top, other.top) < min(@bottom, other.bottom)
}

pub fn Rect.has_shape(self, shape: Shape) -> Bool {
  claim result
    == ((@right - @left == shape.width and @bottom - @top == shape.height)
      or (@right - @left == shape.height and @bottom - @top == shape.width))

  size = (@width(), @height())
  size == (shape.width, shape.height) or size == (shape.height, shape.width)
}

spec fn gap(start: Int, end: Int, other_start: Int, other_end: Int) -> Int {
  if end < other_start { return other_start - end }
  if other_end < start { start - other_end } else { 0 }
}

// Whether the straight line between the nearest points of `a` and `b` is at least `distance` long.
pub spec fn are_apart(a: Rect, b: Rect, distance: Int) -> Bool {
  across = gap(a.left, a.right, b.left, b.right)
  down = gap(a.top, a.bottom, b.top, b.bottom)
  across * across + down * down >= distance * distance
}

pub fn Rect.is_apart(self, other: Rect, distance: Length) -> Bool {
  claim result == are_apart(self, other, distance)
  claim result == are_apart(other, self, distance)

  across = i128(max(max(@left, other.left) - min(@right, other.right), 0))
  down = i128(max(max(@top, other.top) - min(@bottom, other.bottom), 0))
  across * across + down * down >= i128(distance) * i128(distance)
}

// Rivals who are apart have no two points nearer than the distance, in any direction.
pub proof fn no_point_is_nearer(
  a: Rect,
  b: Rect,
  distance: Length,
  x1: Int,
  y1: Int,
  x2: Int,
  y2: Int,
) {
  require are_apart(a, b, distance)
  require a.left <= x1 <= a.right and a.top <= y1 <= a.bottom
  require b.left <= x2 <= b.right and b.top <= y2 <= b.bottom
  claim (x1 - x2) * (x1 - x2) + (y1 - y2) * (y1 - y2) >= distance * distance

  // The points are at least the gap apart from east to west,
  squares_keep_order(gap(a.left, a.right, b.left, b.right), x1 - x2)

  // and from north to south.
  squares_keep_order(gap(a.top, a.bottom, b.top, b.bottom), y1 - y2)
}

// A place that's no nearer in either direction is no nearer in a straight line.
pub proof fn wider_gaps_keep_apart(from: Rect, near: Rect, far: Rect, distance: Length) {
  spec near_across = gap(from.left, from.right, near.left, near.right)
  spec near_down = gap(from.top, from.bottom, near.top, near.bottom)
  spec far_across = gap(from.left, from.right, far.left, far.right)
  spec far_down = gap(from.top, from.bottom, far.top, far.bottom)
  claim if near_across <= far_across and near_down <= far_down and are_apart(from, near, distance) {
    are_apart(from, far, distance)
  }
}

proof fn squares_keep_order(small: Int, large: Int) {
  require 0 <= small and (small <= large or small <= -large)
  claim small * small <= large * large
}

// Columns are named as in a spreadsheet: A to Z, then AA, AB and so on.
pub fn column_name(x: Size) -> Text {
  letter = "{Char(u8('A') + u8(x % 26))}"
  if x < 26 { letter } else { column_name(x / 26 - 1) + letter }
}

pub fn square_name(x: Size, y: Size) -> Text { "{column_name(x)}{y + 1}" }

// The north-west and south-east squares, as in "B2:D3".
pub fn Rect.text(self) -> Text {
  "{square_name(@left, @top)}:{square_name(@right - 1, @bottom - 1)}"
}

// Returns the column and the row of a name such as "B2", each counting from 1.
fn parse_square(text: Str) -> (Size, Size)? {
  digits_at = try text.bytes.find_where(byte => not byte.is_letter())
  var column: Size = 0
  for letter in text.bytes[..digits_at] {
    column = try Size.of(column * 26 + Int(letter.lower_ascii() - 'a') + 1)
  }

  row = try Size.of(try text.bytes[digits_at..].parse_digits(10))
  if column == 0 or row == 0 { none } else { (column, row) }
}

pub fn parse_rect(text: Str) -> Rect? {
  (first, last) = text.cut(':')
  (left, top) = try parse_square(first)
  (right, bottom) = try parse_square(try last)
  if right < left or bottom < top { return none }
  Rect { left: left - 1, top: top - 1, right, bottom }
}

pub fn parse_length(text: Str) -> Length? { Length.of(try text.parse_digits(10)) }

pub fn parse_shape(text: Str) -> Shape? {
  (width, height) = text.cut('x')
  Shape { width: try parse_length(width), height: try parse_length(try height) }
}
