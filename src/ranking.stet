// Ranks the valid places for a booth by the usable floor that they leave.
import ./candidate { Candidate, Score }
import ./geometry { Rect }
import ./ground { a_booth_costs_its_own_squares, like_grounds_leave_as_much }
import ./hall { Booth }
import ./layout { Layout }
import ./scorer { Scorer }

// Returns every valid place, best first.
pub fn rank(layout: Layout, edit scorer: Scorer, booth: Booth) -> List<Candidate> {
  proved require scorer.measures(layout)
  claim scorer.measures(layout)
  claim every candidate in result { layout.is_valid(booth, candidate.place) }
  claim every place: Rect {
    if layout.is_valid(booth, place) {
      any candidate in result { candidate.place == place }
    }
  }

  claim result.all_distinct(candidate => candidate.place)
  claim every i in 1..result.size { result[i - 1].score.cost <= result[i].score.cost }
  claim every candidate in result {
    scorer.leaves(candidate.score) == layout.usable_left_by(candidate.place)
  }

  // No place is ranked above one that leaves more usable floor.
  claim every lower in 0..result.size {
    every higher in 0..lower {
      layout.usable_left_by(result[higher].place) >= layout.usable_left_by(result[lower].place)
    }
  }

  var candidates = List<Candidate>()
  places = layout.valid_places(booth)
  for at, place in places {
    invariant candidates.size == at and every i in 0..at { candidates[i].place == places[i] }

    proof like_grounds_leave_as_much(scorer.usable.ground, layout.ground(), place)
    candidates.push(Candidate { place, score: scorer.score(layout, place) })
  }

  candidates.sort_by(candidate => candidate.order())
  candidates
}

// Returns the one of `places` that `rank` would put highest, without scoring those that can't beat
// the leader.
pub fn best(layout: Layout, edit scorer: Scorer, places: [Rect]) -> Rect? {
  proved require scorer.measures(layout)
  proved require every place in places { layout.hall.floor.is_all_floor(place) }
  claim scorer.measures(layout)
  claim if result is some(place) { layout.is_best_of(places, place) } else { places.is_empty() }

  var leader: Candidate? = none
  for at, place in places {
    invariant if leader is some(found) {
      places.has(found.place)
        and scorer.leaves(found.score) == layout.usable_left_by(found.place)
        and every done in places[..at] {
          layout.usable_left_by(done) <= layout.usable_left_by(found.place)
        }
    } else {
      at == 0
    }

    proof like_grounds_leave_as_much(scorer.usable.ground, layout.ground(), place)
    proof a_booth_costs_its_own_squares(scorer.usable.ground, place)

    // At best, a place costs only the usable squares that it stands on.
    if not could_beat(layout, place, scorer.usable.count_in(place), leader) { continue }

    candidate = Candidate { place, score: scorer.remembered_score(layout, place) }
    if candidate.beats(leader) { leader = candidate }
  }

  leader?.place
}

// Whether `place` would rank above `leader` if it cost this much. Only a tie takes a closer look.
fn could_beat(layout: Layout, place: Rect, cost: Int, leader: Candidate?) -> Bool {
  other = leader else return true
  if cost != other.score.cost { return cost < other.score.cost }
  Candidate { place, score: Score.of(layout, place, cost) }.beats(other)
}
