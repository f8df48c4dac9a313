import ./model

test "a place that's tried again leaves what a first try would, whatever was added since" (
  seed: u64,
  scale: model.Scale,
  picks: [(u16, Bool); 8],
) {
  hall = model.random_hall(seed, scale)
  var trials = Trials.of(Layout.confirmed(hall)), usable = UsableFloor.of(Layout.confirmed(hall))
  var places = model.confirmed_places(hall)
  for (pick, tries_all) in picks {
    free = model.free_rects(hall, places).filter(place => place.area() <= 6)
    if free.is_empty() { break }

    if tries_all {
      for place in free {
        expect trials.left_by(hall.floor, place) == usable.left_by(place)
      }
    }

    added = free[Int(pick) % free.size]
    trials.occupy(hall.floor, added)
    usable.occupy(added)
    places.push(added)
  }
}
