// Counts the lanes that reach each square of the hall, and the squares that any lane reaches.

pub type Tally {
  pub readonly squares: Int,
  counts: List<List<u8>>,  // by y and x
}
  claim @squares == @counts.sum(row => row.count(count => count > 0))

pub spec fn Tally.has_size(self, width: Int, height: Int) -> Bool {
  @counts.size == height and every row in @counts { row.size == width }
}

// It's 0 outside the hall.
pub spec fn Tally.at(self, x: Int, y: Int) -> Int {
  if 0 <= y < @counts.size and 0 <= x < @counts[y].size { @counts[y][x] } else { 0 }
}

// Whether this is `earlier`, with `change` added to the count of one square.
pub spec fn Tally.follows(self, earlier: Tally, at_x: Int, at_y: Int, change: Int) -> Bool {
  @has_size_of(earlier) and every x: Int, y: Int {
    @at(x, y) == earlier.at(x, y) + if x == at_x and y == at_y { change } else { 0 }
  }
}

pub spec fn Tally.has_size_of(self, other: Tally) -> Bool {
  @counts.size == other.counts.size and every y, row in @counts { row.size == other.counts[y].size }
}

pub fn Tally.new(width: Size, height: Size) -> Tally {
  claim result.has_size(width, height)
  claim every x: Int, y: Int { result.at(x, y) == 0 }

  Tally { squares: 0, counts: List.filled(height, List.filled(width, u8(0))) }
}

pub fn Tally.has(self, x: Int, y: Int) -> Bool {
  claim result == (@at(x, y) > 0)

  @counts[y][x] > 0
}

pub fn Tally.add(edit self, x: Int, y: Int) {
  claim @follows(old self, x, y, 1)

  edit count = @counts[y][x]
  if count == 0 { @squares += 1 }
  count += 1
}

pub fn Tally.remove(edit self, x: Int, y: Int) {
  claim @follows(old self, x, y, -1)

  edit count = @counts[y][x]
  count -= 1
  if count == 0 { @squares -= 1 }
}

pub spec fn Tally.reached_in_row(self, y: Int, width: Int) -> Int {
  range_list(0, width).count(x => @at(x, y) > 0)
}

pub proof fn squares_are_counted(tally: Tally, width: Size, height: Size) {
  require tally.has_size(width, height)
  claim tally.squares == range_list(0, height).sum(y => tally.reached_in_row(y, width))

  prove every y in 0..height {
    tally.counts[y].count(count => count > 0) == tally.reached_in_row(y, width)
  }
}
