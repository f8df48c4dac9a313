// The distances that one booth has to keep from those of its rivals that have a place. Every test
// of whether a place is too near a rival is made here.
import ./geometry { Length, Rect, are_apart }
import ./hall { Booth }

pub data Clearance { rival: Booth, place: Rect, distance: Length }

pub fn Clearance.bars(self, place: Rect) -> Bool {
  claim result == not are_apart(place, @place, @distance)

  not place.is_apart(@place, @distance)
}

// Neighboring places are mostly too near the same rivals. So each of the two searches below keeps
// the position of the clearance that it last found, and looks there first.
pub type Clearances { pub readonly all: List<Clearance>, latest: Size = 0, latest_other: Size = 0 }

pub fn Clearances.of(take all: List<Clearance>) -> Clearances {
  claim result.all == old all

  Clearances { all }
}

// Whether `place` is nearer to `rival` than one of `clearances` allows.
pub spec fn is_barred(clearances: [Clearance], place: Rect, rival: Booth) -> Bool {
  any each in clearances {
    each.rival == rival and not are_apart(place, each.place, each.distance)
  }
}

// Returns a clearance that bars `place`. On the first call, that's the first one that does.
pub fn Clearances.barring(edit self, place: Rect) -> Clearance? {
  claim @all == old @all
  claim if result is some(found) {
    is_barred(@all, place, found.rival)
  } else {
    every rival: Booth { not is_barred(@all, place, rival) }
  }

  if find(@all, place, none, edit @latest) { @all[@latest] } else { none }
}

// Whether `place` is too near any rival but `ignored`.
pub fn Clearances.bar_without(edit self, ignored: Booth, place: Rect) -> Bool {
  claim @all == old @all
  claim result == any rival: Booth { rival != ignored and is_barred(@all, place, rival) }

  find(@all, place, ignored, edit @latest_other)
}

// Moves `at` to a clearance that bars `place` and isn't for `ignored`, or else returns false. It
// runs for each free place on each turn, so a call would slow down a whole plan.
inline fn find(clearances: [Clearance], place: Rect, ignored: Booth?, edit at: Size) -> Bool {
  claim if result {
    clearances.get(at) is some(found)
      and found.rival != ignored
      and is_barred(clearances, place, found.rival)
  } else {
    every rival: Booth { rival == ignored or not is_barred(clearances, place, rival) }
  }

  if clearances.get(at) is some(last) and last.rival != ignored and last.bars(place) { return true }
  at = clearances.find_where(each => each.rival != ignored and each.bars(place)) else return false
  true
}
