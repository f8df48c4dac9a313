// Where a rival could move to, and so which places a request could take from it.
import ./geometry { Length, Rect, are_apart, share_a_square }
import ./hall { Booth }
import ./layout { Layout, each_would_fit_alone }
import ./spacing { is_apart_from_any }

// The outermost places that each rival could move to, for those that have been searched since the
// plan last changed. The requests of one trade have the same rivals, so they share these searches.
pub type Leeway = Map<Booth, List<Rect>>

pub spec fn is_leeway_of(leeway: Leeway, layout: Layout) -> Bool {
  every rival, spots in leeway {
    every lifted: Layout {
      if lifted.is_without(layout, rival) { are_outermost(lifted, rival, spots) }
    }
  }
}

// Whether `spots` are valid for `rival`, and include its farthest valid place from anywhere.
pub spec fn are_outermost(layout: Layout, rival: Booth, spots: [Rect]) -> Bool {
  (every spot in spots { layout.is_valid(rival, spot) })
    and every spot: Rect, from: Rect, distance: Length {
      if layout.is_valid(rival, spot) and are_apart(from, spot, distance) {
        is_apart_from_any(from, spots, distance)
      }
    }
}

// Whether `place` is valid for `booth`, and `rival` would still have a valid place after it.
pub spec fn leaves_room(layout: Layout, booth: Booth, rival: Booth, place: Rect) -> Bool {
  layout.is_valid(booth, place) and any spot: Rect {
    layout.is_valid(rival, spot)
      and layout.hall.are_far_enough(booth, place, rival, spot)
      and not share_a_square(place, spot)
  }
}

// The valid places among `blocked` for `booth` that leave one of `spots` for `rival`, where neither
// has a place. Booths that are any distance apart can't overlap, so the distance is all that
// matters between the two.
pub fn places_that_leave_room(
  layout: Layout,
  booth: Booth,
  rival: Booth,
  blocked: [Rect],
  spots: [Rect],
) -> List<Rect> {
  proved require layout.hall.are_rivals(booth, rival)
  proved require layout.places[booth] is none and layout.places[rival] is none
  proved require are_outermost(layout, rival, spots)
  proved require every place in blocked { layout.suitable[booth].value.has(place) }
  proved require every other: Layout {
    if other.fits_both(layout, booth, rival) and other.places[booth] is some(place) {
      blocked.has(place)
    }
  }

  claim every place in result { leaves_room(layout, booth, rival, place) }
  claim every other: Layout {
    if other.fits_both(layout, booth, rival) and other.places[booth] is some(place) {
      result.has(place)
    }
  }

  distance = layout.distance_between(booth, rival)

  prove every other: Layout {
    if other.fits_both(layout, booth, rival)
        and other.places[booth] is some(place)
        and other.places[rival] is some(spot) {
      layout.is_valid(booth, place)
        and layout.is_valid(rival, spot)
        and are_apart(place, spot, distance)
    }
  } by {
    if other.places[booth] is some(place) and other.places[rival] is some(spot) {
      each_would_fit_alone(layout, other, booth, rival, place, spot)
    }
  }

  spacing.apart_from_any(layout.valid_among(booth, blocked), spots, distance)
}
