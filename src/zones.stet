// The named parts of a floor. A zone's edge is never an aisle.
part of floor

// All the squares of some rectangles, which may overlap, and may cover aisles and columns.
pub data Zone { name: Text, rects: List<Rect>, is_reserved: Bool }

// A zone's position in the floor's list, which is in the file's order.
pub type ZoneId = Size

pub spec fn Zone.covers(self, x: Int, y: Int) -> Bool {
  any rect in @rects { rect.covers(x, y) }
}

pub spec fn Zone.reserves(self, x: Int, y: Int) -> Bool { @is_reserved and @covers(x, y) }

// Why a floor can't have a zone.
pub type ZoneFault = outside(Rect) | clashes(other: ZoneId, x: Size, y: Size)

spec fn Floor.can_have(self, zone: Zone) -> Bool {
  (every rect in zone.rects { rect.right <= @width and rect.bottom <= @rows.size })
    and every other in @zones {
      every x: Int, y: Int {
        not (@at(x, y) == :floor and zone.reserves(x, y) and other.reserves(x, y))
      }
    }
}

pub fn Floor.add_zone(edit self, zone: Zone) fails ZoneFault {
  claim succeeds == (old self).can_have(zone)
  claim @rows == old @rows and @zones == if succeeds { old @zones + [zone] } else { old @zones }

  for rect in zone.rects {
    if rect.right > @width or rect.bottom > @height() { fail ZoneFault.outside(rect) }
  }

  by_row = List.filled_by(@height(), y => zone.rects.filter(rect => rect.top <= y < rect.bottom))
  if zone.is_reserved { @reservations = @reserving(by_row) }
  @zones.push(zone)
  @zone_rows.push(by_row)
}

// Returns the reservations with those of one more zone, given its rectangles by row.
fn Floor.reserving(self, by_row: [List<Rect>]) -> List<List<ZoneId?>> fails ZoneFault {
  var reservations = @reservations
  for y, row in @rows {
    for x, square in row {
      if square != :floor or not spans(by_row[y], x) { continue }
      if @reservations[y][x] is some(other) { fail ZoneFault.clashes(other, x, y) }
      reservations[y][x] = @zones.size
    }
  }

  reservations
}

fn spans(rects: [Rect], x: Int) -> Bool { rects.any(rect => rect.left <= x < rect.right) }

pub fn Floor.is_in_zone(self, zone: ZoneId, x: Size, y: Size) -> Bool {
  claim result == @zones[zone].covers(x, y)

  spans(@zone_rows[zone][y], x)
}

// The zone that a square is reserved for. It's none for any square but floor.
pub fn Floor.reserved_for(self, x: Int, y: Int) -> ZoneId? {
  if 0 <= y < @rows.size and 0 <= x < @width { @reservations[y][x] } else { none }
}
