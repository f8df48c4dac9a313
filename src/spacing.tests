import ./testing/model
import ./testing/random_halls { Scale, random_hall }

test "finds what comparing every pair would" (seed: u64, scale: Scale) {
  hall = random_hall(seed, scale)
  empty: List<Rect?> = hall.requests.map(_ => none)
  places = model.valid_places(hall, empty, 0)
  others = model.valid_places(hall, empty, hall.requests.size - 1)
  for distance in 1..=scale.width + scale.height {
    expect apart_from_any(places, others, distance)
      == places.filter(place => others.any(other => place.is_apart(other, distance)))
  }
}

test "of a grid of places, only the corners are compared" {
  var places = List<Rect>()
  for top in 0..5 {
    for left in 0..5 {
      places.push(Rect { left, top, right: left + 2, bottom: top + 2 })
    }
  }

  expect outermost(places).map(place => place.text()) == ["A1:B2", "A5:B6", "E1:F2", "E5:F6"]
}
