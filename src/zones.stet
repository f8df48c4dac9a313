// The named parts of a floor. A zone's edge is never an aisle.
part of floor

// All the squares of some rectangles, which may overlap, and may cover aisles and columns.
pub data Zone { name: Text, rects: List<Rect>, is_reserved: Bool }

// A zone's position in the floor's list, which is in the file's order.
pub type ZoneId = Size

pub spec fn Zone.covers(self, x: Int, y: Int) -> Bool {
  any rect in @rects { rect.covers(x, y) }
}

pub spec fn Zone.reserves(self, x: Int, y: Int) -> Bool { @is_reserved and @covers(x, y) }

// Whether all of `place` is in the zone, in however many of its rectangles.
pub spec fn Zone.contains(self, place: Rect) -> Bool {
  every y in place.top..place.bottom {
    every x in place.left..place.right { @covers(x, y) }
  }
}

// Whether any of `place` is reserved for the zone.
pub spec fn Zone.reserves_any_of(self, place: Rect) -> Bool {
  any y in place.top..place.bottom {
    any x in place.left..place.right { @reserves(x, y) }
  }
}

// The whole rule for a booth that names some zones. It lies wholly in each of those, and has no
// square in any other that's reserved.
pub spec fn Floor.zones_allow(self, named: [ZoneId], place: Rect) -> Bool {
  every id, zone in @zones {
    if named.has(id) { zone.contains(place) } else { not zone.reserves_any_of(place) }
  }
}

// Whether `place` lies wholly inside one reserved zone, or wholly outside them all.
pub spec fn Floor.is_undivided(self, place: Rect) -> Bool {
  (any zone in @zones { zone.is_reserved and zone.contains(place) })
    or every zone in @zones { not zone.reserves_any_of(place) }
}

// Why a floor can't have a zone.
pub type ZoneFault = outside(Rect) | clashes(other: ZoneId, x: Size, y: Size)

spec fn Floor.can_have(self, zone: Zone) -> Bool {
  (every rect in zone.rects { rect.right <= @width and rect.bottom <= @rows.size })
    and every other in @zones {
      every x: Int, y: Int {
        not (@at(x, y) == :floor and zone.reserves(x, y) and other.reserves(x, y))
      }
    }
}

pub fn Floor.add_zone(edit self, zone: Zone) fails ZoneFault {
  claim succeeds == (old self).can_have(zone)
  claim @rows == old @rows and @zones == if succeeds { old @zones + [zone] } else { old @zones }

  for rect in zone.rects {
    if rect.right > @width or rect.bottom > @height() { fail ZoneFault.outside(rect) }
  }

  marks = List.filled_by(@height(), y => zone.marks_in_row(y))
  if zone.is_reserved {
    if @first_reserved(marks) is some((other, x, y)) { fail ZoneFault.clashes(other, x, y) }

    @reservations = List.filled_by(@height(), y => List.filled_by(@width, x => {
      if @rows[y][x] == :floor and row_has(marks[y], x) { @zones.size } else { @reservations[y][x] }
    }))
  }

  @zones.push(zone)
  @zone_rows.push(marks)
}

// Marks the zone's squares in a row, and stops at the last so that a small zone stays small.
fn Zone.marks_in_row(self, y: Size) -> List<Bool> {
  claim every x: Int { row_has(result, x) == @covers(x, y) }

  rects = @rects.filter(rect => rect.top <= y < rect.bottom)
  end = rects.max_by(rect => rect.right)?.right else 0
  List.filled_by(end, x => rects.any(rect => rect.left <= x < rect.right))
}

fn row_has(row: [Bool], x: Int) -> Bool { 0 <= x < row.size and row[x] }

// Returns the first marked square that's already reserved, as its zone, x and y.
fn Floor.first_reserved(self, marks: [List<Bool>]) -> (ZoneId, Size, Size)? {
  proved require marks.size == @rows.size
  claim if result is some((id, x, y)) {
    @at(x, y) == :floor and id < @zones.size and @zones[id].reserves(x, y) and row_has(marks[y], x)
  } else {
    every y in 0..@rows.size {
      every x in 0..@width { not row_has(marks[y], x) or @reservations[y][x] is none }
    }
  }

  for y, row in @reservations {
    for x, reserved in row {
      if reserved is some(id) and row_has(marks[y], x) {
        prove id < @zones.size and @zones[id].reserves(x, y)
        return (id, x, y)
      }
    }
  }

  none
}

pub fn Floor.is_in_zone(self, zone: ZoneId, x: Size, y: Size) -> Bool {
  claim result == @zones[zone].covers(x, y)

  row_has(@zone_rows[zone][y], x)
}

// The zone that a square is reserved for. It's none for any square but floor.
pub spec fn Floor.reservation(self, x: Int, y: Int) -> ZoneId? {
  if 0 <= y < @rows.size and 0 <= x < @width { @reservations[y][x] } else { none }
}

pub fn Floor.reserved_for(self, x: Int, y: Int) -> ZoneId? {
  claim result == @reservation(x, y)

  if 0 <= y < @rows.size and 0 <= x < @width { @reservations[y][x] } else { none }
}

// Returns the first of the `named` zones that `place` isn't wholly in.
pub fn Floor.missed_zone(self, named: [ZoneId], place: Rect) -> ZoneId? {
  claim if result is some(id) {
    named.has(id) and id < @zones.size and not @zones[id].contains(place)
  } else {
    every id in named { id < @zones.size and @zones[id].contains(place) }
  }

  named.first_where(id => not @zone_contains(id, place))
}

fn Floor.zone_contains(self, zone: ZoneId, place: Rect) -> Bool {
  require zone < @zones.size
  claim result == @zones[zone].contains(place)

  for y in place.top..place.bottom {
    for x in place.left..place.right {
      if not @is_in_zone(zone, x, y) { return false }
    }
  }

  true
}

// Returns the zones, other than the `named` ones, for which some of `place` is reserved.
pub fn Floor.barring_zones(self, named: [ZoneId], place: Rect) -> List<ZoneId> {
  claim if @is_all_floor(place) {
    every id: ZoneId {
      result.has(id)
        == (id < @zones.size and not named.has(id) and @zones[id].reserves_any_of(place))
    }
  }

  var barring = List<ZoneId>()
  for y in place.top..place.bottom {
    for x in place.left..place.right {
      invariant every id: ZoneId {
        barring.has(id)
          == (not named.has(id) and any down in place.top..place.bottom {
            any across in place.left..place.right {
              (down < y or (down == y and across < x)) and @reservation(across, down) == id
            }
          })
      }

      if @reserved_for(x, y) is some(id) and not named.has(id) { barring.push_unique(id) }
    }
  }

  barring
}

pub fn Floor.allows(self, named: [ZoneId], place: Rect) -> Bool {
  proved require @is_all_floor(place)
  claim result == @zones_allow(named, place)

  @missed_zone(named, place) is none and @barring_zones(named, place).is_empty()
}
