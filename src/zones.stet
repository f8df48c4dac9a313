// The named parts of a floor. A zone's edge is never an aisle.
part of floor

// All the squares of some rectangles, which may overlap, and may cover aisles and columns.
pub data Zone { name: Text, rects: List<Rect>, is_reserved: Bool }

// A zone's position in the floor's list, which is in the file's order.
pub type ZoneId = Size

pub spec fn Zone.covers(self, x: Int, y: Int) -> Bool {
  any rect in @rects { rect.covers(x, y) }
}

pub spec fn Zone.reserves(self, x: Int, y: Int) -> Bool { @is_reserved and @covers(x, y) }

// Whether all of `place` is in the zone, in however many of its rectangles.
pub spec fn Zone.contains(self, place: Rect) -> Bool {
  every y in place.top..place.bottom {
    every x in place.left..place.right { @covers(x, y) }
  }
}

// Whether any of `place` is reserved for the zone.
pub spec fn Zone.reserves_any_of(self, place: Rect) -> Bool {
  any y in place.top..place.bottom {
    any x in place.left..place.right { @reserves(x, y) }
  }
}

// The whole rule for a booth that names some zones. It lies wholly in each of those, and has no
// square in any other that's reserved.
pub spec fn Floor.zones_allow(self, named: [ZoneId], place: Rect) -> Bool {
  every id, zone in @zones {
    if named.has(id) { zone.contains(place) } else { not zone.reserves_any_of(place) }
  }
}

// Whether `place` lies wholly inside one reserved zone, or wholly outside them all.
pub spec fn Floor.is_undivided(self, place: Rect) -> Bool {
  (any zone in @zones { zone.is_reserved and zone.contains(place) })
    or every zone in @zones { not zone.reserves_any_of(place) }
}

// Why a floor can't have a zone.
pub type ZoneFault = outside(Rect) | clashes(other: ZoneId, x: Size, y: Size)

spec fn Floor.can_have(self, zone: Zone) -> Bool {
  (every rect in zone.rects { rect.right <= @width and rect.bottom <= @rows.size })
    and every other in @zones {
      every x: Int, y: Int {
        not (@at(x, y) == :floor and zone.reserves(x, y) and other.reserves(x, y))
      }
    }
}

pub fn Floor.add_zone(edit self, zone: Zone) fails ZoneFault {
  claim succeeds == (old self).can_have(zone)
  claim @rows == old @rows and @zones == if succeeds { old @zones + [zone] } else { old @zones }

  for rect in zone.rects {
    if rect.right > @width or rect.bottom > @height() { fail ZoneFault.outside(rect) }
  }

  marks = List.filled_by(@height(), y => zone.marks_in_row(y))
  if zone.is_reserved { @reservations = @reserving(marks) }
  @zones.push(zone)
  @zone_rows.push(marks)
}

// Marks the zone's squares in a row. It stops at the last, so that a small zone takes little
// memory.
fn Zone.marks_in_row(self, y: Size) -> List<Bool> {
  claim every x: Int { is_marked(result, x) == @covers(x, y) }

  rects = @rects.filter(rect => rect.top <= y < rect.bottom)
  end = rects.max_by(rect => rect.right)?.right else 0
  List.filled_by(end, x => rects.any(rect => rect.left <= x < rect.right))
}

fn is_marked(row: [Bool], x: Int) -> Bool { 0 <= x < row.size and row[x] }

// Returns the reservations with those of one more zone, given its squares by y and x.
fn Floor.reserving(self, marks: [List<Bool>]) -> List<List<ZoneId?>> fails ZoneFault {
  var reservations = @reservations
  for y, row in @rows {
    for x, square in row {
      if square != :floor or not is_marked(marks[y], x) { continue }
      if @reservations[y][x] is some(other) { fail ZoneFault.clashes(other, x, y) }
      reservations[y][x] = @zones.size
    }
  }

  reservations
}

pub fn Floor.is_in_zone(self, zone: ZoneId, x: Size, y: Size) -> Bool {
  claim result == @zones[zone].covers(x, y)

  is_marked(@zone_rows[zone][y], x)
}

// The zone that a square is reserved for. It's none for any square but floor.
pub spec fn Floor.reservation(self, x: Int, y: Int) -> ZoneId? {
  if 0 <= y < @rows.size and 0 <= x < @width { @reservations[y][x] } else { none }
}

pub fn Floor.reserved_for(self, x: Int, y: Int) -> ZoneId? {
  claim result == @reservation(x, y)

  if 0 <= y < @rows.size and 0 <= x < @width { @reservations[y][x] } else { none }
}

// Returns the first of the `named` zones that `place` isn't wholly in.
pub fn Floor.missed_zone(self, named: [ZoneId], place: Rect) -> ZoneId? {
  claim if result is some(id) {
    named.has(id) and id < @zones.size and not @zones[id].contains(place)
  } else {
    every id in named { id < @zones.size and @zones[id].contains(place) }
  }

  named.first_where(id => not @zone_contains(id, place))
}

fn Floor.zone_contains(self, zone: ZoneId, place: Rect) -> Bool {
  claim zone < @zones.size and result == @zones[zone].contains(place)

  every y in place.top..place.bottom {
    every x in place.left..place.right { @is_in_zone(zone, x, y) }
  }
}

// Returns the zones, other than the `named` ones, for which some of `place` is reserved.
pub fn Floor.barring_zones(self, named: [ZoneId], place: Rect) -> List<ZoneId> {
  claim if @is_all_floor(place) {
    every id: ZoneId {
      result.has(id)
        == (id < @zones.size and not named.has(id) and @zones[id].reserves_any_of(place))
    }
  }

  var barring = List<ZoneId>()
  for y in place.top..place.bottom {
    for x in place.left..place.right {
      if @reservations[y][x] is some(id) and not named.has(id) { barring.push_unique(id) }
    }
  }

  barring
}

pub fn Floor.allows(self, named: [ZoneId], place: Rect) -> Bool {
  proved require @is_all_floor(place)
  claim result == @zones_allow(named, place)

  @missed_zone(named, place) is none and @barring_zones(named, place).is_empty()
}

// Floor is undivided just where its squares are all reserved for one zone, or all for none.
pub proof fn undivided_means_reserved_alike(floor: Floor, place: Rect, some_x: Int, some_y: Int) {
  require floor.is_all_floor(place) and place.covers(some_x, some_y)
  claim floor.is_undivided(place) == every x: Int, y: Int {
    if place.covers(x, y) { floor.reservation(x, y) == floor.reservation(some_x, some_y) }
  }
}
