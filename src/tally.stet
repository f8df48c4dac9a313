// Counts the lanes that reach each square of the hall, and the squares that any lane reaches.

pub type Tally {
  pub readonly squares: Int,
  counts: List<List<u8>>,  // by y and x
}

pub fn Tally.new(width: Size, height: Size) -> Tally {
  Tally { squares: 0, counts: List.filled(height, List.filled(width, u8(0))) }
}

pub fn Tally.has(self, x: Int, y: Int) -> Bool { @counts[y][x] > 0 }

pub fn Tally.add(edit self, x: Int, y: Int) {
  edit count = @counts[y][x]
  if count == 0 { @squares += 1 }
  count += 1
}

pub fn Tally.remove(edit self, x: Int, y: Int) {
  edit count = @counts[y][x]
  count -= 1
  if count == 0 { @squares -= 1 }
}
