// Why lanes only have to compare the reservations of neighboring squares.
part of floor

// Floor is undivided just where its squares are all reserved for one zone, or all for none.
pub proof fn undivided_means_reserved_alike(floor: Floor, place: Rect, some_x: Int, some_y: Int) {
  require floor.is_all_floor(place) and place.covers(some_x, some_y)
  claim floor.is_undivided(place) == every x: Int, y: Int {
    if place.covers(x, y) { floor.reservation(x, y) == floor.reservation(some_x, some_y) }
  }

  // A square is reserved for the zone that's noted for it, and for no other.
  prove every x: Int, y: Int {
    if place.covers(x, y) {
      (if floor.reservation(x, y) is some(id) {
        id < floor.zones.size and floor.zones[id].reserves(x, y)
      })
        and every id, zone in floor.zones {
          if zone.reserves(x, y) { floor.reservation(x, y) == id }
        }
    }
  }

  // So a place that has a reserved square can only lie wholly in that square's zone.
  if floor.reservation(some_x, some_y) is some(id) {
    prove floor.is_undivided(place) == floor.zones[id].contains(place)
  }
}
