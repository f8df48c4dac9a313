// Ranks the valid places for a booth by the usable floor that they leave.
import ./candidate { Candidate }
import ./geometry { Rect }
import ./ground { a_booth_costs_its_own_squares, like_grounds_leave_as_much }
import ./hall { Booth }
import ./layout { Layout }
import ./trials { Trials }
import ./usable { UsableFloor }

// Returns every valid place, best first.
pub fn rank(layout: Layout, edit usable: UsableFloor, booth: Booth) -> List<Candidate> {
  proved require usable.measures(layout)
  claim usable.measures(layout)
  claim every candidate in result { layout.is_valid(booth, candidate.place) }
  claim every place: Rect {
    if layout.is_valid(booth, place) {
      any candidate in result { candidate.place == place }
    }
  }

  claim result.all_distinct(candidate => candidate.place)
  claim every i in 1..result.size { result[i - 1].usable_left >= result[i].usable_left }
  claim every candidate in result {
    candidate.usable_left == layout.usable_left_by(candidate.place)
  }

  // No place is ranked above one that leaves more usable floor.
  claim every lower in 0..result.size {
    every higher in 0..lower {
      layout.usable_left_by(result[higher].place) >= layout.usable_left_by(result[lower].place)
    }
  }

  var candidates = List<Candidate>()
  places = layout.valid_places(booth)
  for at, place in places {
    invariant candidates.size == at and every i in 0..at { candidates[i].place == places[i] }

    proof like_grounds_leave_as_much(usable.ground, layout.ground(), place)
    candidates.push(Candidate.of(layout, place, usable.left_by(place)))
  }

  candidates.sort_by(candidate => candidate.order())
  candidates
}

// Returns the one of `places` that `rank` would put highest, without trying those that can't beat
// the leader.
pub fn best(layout: Layout, edit trials: Trials, places: [Rect]) -> Rect? {
  proved require trials.measures(layout)
  proved require every place in places { layout.hall.floor.is_all_floor(place) }
  claim trials.measures(layout)
  claim if result is some(place) { layout.is_best_of(places, place) } else { places.is_empty() }

  var leader: Candidate? = none
  for at, place in places {
    invariant if leader is some(found) {
      places.has(found.place)
        and found.usable_left == layout.usable_left_by(found.place)
        and every tried in places[..at] { layout.usable_left_by(tried) <= found.usable_left }
    } else {
      at == 0
    }

    proof like_grounds_leave_as_much(trials.usable.ground, layout.ground(), place)
    proof a_booth_costs_its_own_squares(trials.usable.ground, place)

    // At best, a place costs only the usable squares that it stands on.
    hope = trials.usable.squares() - trials.usable.count_in(place)
    if not could_beat(layout, place, hope, leader) { continue }

    candidate = trials.candidate(layout, place)
    if candidate.beats(leader) { leader = candidate }
  }

  leader?.place
}

// Whether `place` would rank above `leader` if it left this much. Only a tie takes a closer look.
fn could_beat(layout: Layout, place: Rect, usable_left: Int, leader: Candidate?) -> Bool {
  other = leader else return true
  if usable_left != other.usable_left { return usable_left > other.usable_left }
  Candidate.of(layout, place, usable_left).beats(other)
}
