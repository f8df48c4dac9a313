// Finds where a booth could stand if the hall had no other booths.
import ./floor { Floor }
import ./geometry { Length, Rect }
import ./hall { Kind, Opening, Request }

// Whether a place would do for a request if the hall had no other booths.
pub spec fn suits(floor: Floor, kind: Kind, place: Rect) -> Bool {
  suits_without_zones(floor, kind, place) and floor.zones_allow(kind.zones, place)
}

pub spec fn suits_without_zones(floor: Floor, kind: Kind, place: Rect) -> Bool {
  open = floor.sides_on_aisles(place)
  place.has_shape(kind.shape)
    and floor.is_all_floor(place)
    and if kind.opening.or_more { open >= kind.opening.sides } else { open == kind.opening.sides }
}

pub spec fn has_no_repeats(places: [Rect]) -> Bool { places.all_distinct(place => place) }

// Whether `places` has each place that suits `kind` once, and no other.
pub spec fn are_sites(floor: Floor, kind: Kind, places: [Rect]) -> Bool {
  has_no_repeats(places) and every place: Rect { places.has(place) == suits(floor, kind, place) }
}

pub spec fn are_sites_without_zones(floor: Floor, kind: Kind, places: [Rect]) -> Bool {
  has_no_repeats(places)
    and every place: Rect { places.has(place) == suits_without_zones(floor, kind, place) }
}

// Returns the suitable places for each request. Most halls rent out only a few kinds of booth, so
// requests of one kind share a list, and kinds that differ only in their zones share a search.
pub fn for_each_request(floor: Floor, requests: [Request]) -> List<Frozen<List<Rect>>> {
  claim result.size == requests.size
  claim every booth, places in result { are_sites(floor, requests[booth].kind, places.value) }

  var by_kind = Map<Kind, Frozen<List<Rect>>>(), searches = Map<Kind, List<Rect>>()
  var found = List<Frozen<List<Rect>>>()
  for at, Request { kind, .. } in requests {
    invariant every each, places in searches { are_sites_without_zones(floor, each, places) }
    invariant every each, places in by_kind { are_sites(floor, each, places.value) }
    invariant found.size == at
      and every booth, places in found { are_sites(floor, requests[booth].kind, places.value) }

    found.push(by_kind.get_or_insert_by(kind, () => {
      unzoned = searches.get_or_insert_by(kind.without_zones(), () => without_zones(floor, kind))
      Frozen.of(within_zones(floor, kind, unzoned))
    }))
  }

  found
}

fn within_zones(floor: Floor, kind: Kind, unzoned: [Rect]) -> List<Rect> {
  proved require are_sites_without_zones(floor, kind, unzoned)
  claim are_sites(floor, kind, result)

  unzoned.filter(place => floor.allows(kind.zones, place))
}

pub fn without_zones(floor: Floor, kind: Kind) -> List<Rect> {
  claim are_sites_without_zones(floor, kind, result)

  (width, height) = (kind.shape.width, kind.shape.height)
  upright = of_size(floor, width, height, kind.opening)
  if width == height { upright } else { upright + of_size(floor, height, width, kind.opening) }
}

spec fn is_site(floor: Floor, width: Int, height: Int, opening: Opening, place: Rect) -> Bool {
  place.right - place.left == width
    and place.bottom - place.top == height
    and floor.is_all_floor(place)
    and opening.allows(floor.open_count(place))
}

fn of_size(floor: Floor, width: Length, height: Length, opening: Opening) -> List<Rect> {
  claim every place: Rect {
    result.has(place) == is_site(floor, width, height, opening, place)
  }

  claim has_no_repeats(result)

  var places = List<Rect>()
  if width > floor.width or height > floor.height() { return places }
  for top in 0..floor.height() - height + 1 {
    for left in 0..floor.width - width + 1 {
      invariant every place: Rect {
        places.has(place)
          == ((place.top < top or (place.top == top and place.left < left))
            and is_site(floor, width, height, opening, place))
      }

      place = Rect { left, top, right: left + width, bottom: top + height }

      // The sides come first, since they rule most places out after a square or two.
      if opening.allows(floor.open_count(place)) and floor.can_hold(place) { places.push(place) }
    }
  }

  places
}
