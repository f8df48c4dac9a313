// Finds where a booth could stand if the hall had no other booths.
import ./floor { Floor }
import ./geometry { Length, Rect }
import ./hall { Opening, Request }

// Whether a place would do for a request if the hall had no other booths.
pub spec fn suits(floor: Floor, request: Request, place: Rect) -> Bool {
  suits_without_zones(floor, request, place) and floor.zones_allow(request.zones, place)
}

pub spec fn suits_without_zones(floor: Floor, request: Request, place: Rect) -> Bool {
  open = floor.sides_on_aisles(place)
  place.has_shape(request.shape)
    and floor.is_all_floor(place)
    and if request.opening.or_more {
      open >= request.opening.sides
    } else {
      open == request.opening.sides
    }
}

pub spec fn has_no_repeats(places: [Rect]) -> Bool { places.all_distinct(place => place) }

// Returns the suitable places for each request. Most halls rent out only a few kinds of booth, so
// requests of one kind share a search.
pub fn for_each_request(floor: Floor, requests: [Request]) -> List<Frozen<List<Rect>>> {
  claim result.size == requests.size
  claim every places in result { has_no_repeats(places.value) }
  claim every booth, places in result {
    every place: Rect {
      places.value.has(place) == suits(floor, requests[booth], place)
    }
  }

  unzoned = for_each_without_zones(floor, requests)
  var found = List<Frozen<List<Rect>>>()
  for booth, request in requests {
    twin = requests[..booth].find_where(other => {
      other.shape == request.shape
        and other.opening == request.opening
        and other.zones == request.zones
    })

    found.push(
      if twin is some(earlier) {
        found[earlier]
      } else {
        Frozen.of(within_zones(floor, request, unzoned[booth].value))
      }
    )
  }

  found
}

fn within_zones(floor: Floor, request: Request, unzoned: [Rect]) -> List<Rect> {
  proved require has_no_repeats(unzoned)
  proved require every place: Rect {
    unzoned.has(place) == suits_without_zones(floor, request, place)
  }

  claim every place: Rect { result.has(place) == suits(floor, request, place) }
  claim has_no_repeats(result)

  unzoned.filter(place => floor.allows(request.zones, place))
}

// Requests that differ only in their zones share the search of the floor.
fn for_each_without_zones(floor: Floor, requests: [Request]) -> List<Frozen<List<Rect>>> {
  claim result.size == requests.size
  claim every places in result { has_no_repeats(places.value) }
  claim every booth, places in result {
    every place: Rect {
      places.value.has(place) == suits_without_zones(floor, requests[booth], place)
    }
  }

  var found = List<Frozen<List<Rect>>>()
  for booth, request in requests {
    twin = requests[..booth].find_where(
      other => other.shape == request.shape and other.opening == request.opening
    )
    found.push(
      if twin is some(earlier) { found[earlier] } else { Frozen.of(without_zones(floor, request)) }
    )
  }

  found
}

pub fn without_zones(floor: Floor, request: Request) -> List<Rect> {
  claim every place: Rect {
    result.has(place) == suits_without_zones(floor, request, place)
  }

  claim has_no_repeats(result)

  (width, height) = (request.shape.width, request.shape.height)
  upright = of_size(floor, width, height, request.opening)
  if width == height { upright } else { upright + of_size(floor, height, width, request.opening) }
}

spec fn is_site(floor: Floor, width: Int, height: Int, opening: Opening, place: Rect) -> Bool {
  place.right - place.left == width
    and place.bottom - place.top == height
    and floor.is_all_floor(place)
    and opening.allows(floor.open_count(place))
}

fn of_size(floor: Floor, width: Length, height: Length, opening: Opening) -> List<Rect> {
  claim every place: Rect {
    result.has(place) == is_site(floor, width, height, opening, place)
  }

  claim has_no_repeats(result)

  var places = List<Rect>()
  if width > floor.width or height > floor.height() { return places }
  for top in 0..floor.height() - height + 1 {
    for left in 0..floor.width - width + 1 {
      invariant every place: Rect {
        places.has(place)
          == ((place.top < top or (place.top == top and place.left < left))
            and is_site(floor, width, height, opening, place))
      }

      place = Rect { left, top, right: left + width, bottom: top + height }

      // The sides come first, since they rule most places out after a square or two.
      if opening.allows(floor.open_count(place)) and floor.can_hold(place) { places.push(place) }
    }
  }

  places
}
