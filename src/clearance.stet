// The distances that one booth has to keep from those of its rivals that have a place.
import ./geometry { Length, Rect, are_apart }
import ./hall { Booth }

pub data Clearance { rival: Booth, place: Rect, distance: Length }

// Whether `place` is nearer to `rival` than one of `clearances` allows.
pub spec fn is_barred(clearances: [Clearance], place: Rect, rival: Booth) -> Bool {
  any each in clearances {
    each.rival == rival and not are_apart(place, each.place, each.distance)
  }
}

// Returns a rival that's too near `place`, other than `ignored`. Neighboring places are mostly too
// near the same one, so `latest` keeps the position of the last that was found, to be tried first.
pub fn too_near(
  clearances: [Clearance],
  place: Rect,
  ignored: Booth?,
  edit latest: Size,
) -> Booth? {
  claim if result is some(rival) {
    rival != ignored and is_barred(clearances, place, rival)
  } else {
    every rival: Booth { rival == ignored or not is_barred(clearances, place, rival) }
  }

  if not (clearances.get(latest) is some(last) and last.bars(place, ignored)) {
    latest = try clearances.find_where(each => each.bars(place, ignored))
  }

  clearances[latest].rival
}

fn Clearance.bars(self, place: Rect, ignored: Booth?) -> Bool {
  @rival != ignored and not place.is_apart(@place, @distance)
}
