// Remembers how each place scored when it was tried, until a booth is added near enough to change
// that. Where every place makes scrap, each turn would otherwise try them all again.
import ./candidate { Candidate }
import ./floor { Floor }
import ./geometry { Rect, share_a_square }
import ./ground { Ground, far_booths_change_no_cost }
import ./layout { Layout }
import ./usable { UsableFloor }

// How a place scored when `as_of` booths had been added. `cost` is the usable floor that it took.
data Trial { surroundings: Rect, cost: Int, open_count: Int, exposed: Int, as_of: Size }

pub type Trials {
  pub readonly usable: UsableFloor,
  by_place: Map<Rect, Trial>,
  changes: List<Rect>,  // the surroundings of each booth that was added, oldest first
}
  claim every place, trial in @by_place { trial.holds(place, @usable.ground, @changes) }

// Whether the cost is still right, unless a booth has since been added nearby.
spec fn Trial.holds(self, place: Rect, ground: Ground, changes: [Rect]) -> Bool {
  ground.floor.surrounds(@surroundings, place)
    and @as_of <= changes.size
    and (@cost == ground.cost_of(place)
      or any at in @as_of..changes.size { share_a_square(changes[at], @surroundings) })
}

pub spec fn Trials.measures(self, layout: Layout) -> Bool { @usable.measures(layout) }

pub fn Trials.of(layout: Layout) -> Trials {
  claim result.measures(layout)

  Trials { usable: UsableFloor.of(layout), by_place: Map(), changes: [] }
}

// Takes away `place`, which has to be plain floor.
pub fn Trials.occupy(edit self, floor: Floor, place: Rect) {
  proved require identical(floor, @usable.ground.floor) and floor.is_all_floor(place)
  claim identical(@usable.ground, (old @usable.ground).adding(place))

  surroundings = floor.surroundings(place)
  prove every tried, trial in @by_place {
    share_a_square(surroundings, trial.surroundings)
      or @usable.ground.adding(place).cost_of(tried) == @usable.ground.cost_of(tried)
  } by {
    if not share_a_square(surroundings, trial.surroundings) {
      far_booths_change_no_cost(@usable.ground, tried, trial.surroundings, place, surroundings)
    }
  }

  @usable.occupy(place)
  @changes.push(surroundings)
}

// Scores a booth at `place`, by its last trial unless its surroundings have changed since.
pub fn Trials.candidate(edit self, layout: Layout, place: Rect) -> Candidate {
  proved require @measures(layout) and layout.hall.floor.is_all_floor(place)
  claim result.place == place
    and result.usable_left == @usable.ground.adding(place).usable_squares()
  claim identical(@usable.ground, old @usable.ground)

  if edit @by_place.get(place) is some(trial) {
    if not @changes[trial.as_of..].any(change => change.overlaps(trial.surroundings)) {
      trial.as_of = @changes.size
      usable_left = @usable.squares() - trial.cost
      return Candidate { place, usable_left, open_count: trial.open_count, exposed: trial.exposed }
    }
  }

  candidate = Candidate.of(layout, place, @usable.left_by(place))
  @by_place[place] = Trial {
    surroundings: layout.hall.floor.surroundings(place),
    cost: @usable.squares() - candidate.usable_left,
    open_count: candidate.open_count,
    exposed: candidate.exposed,
    as_of: @changes.size,
  }

  candidate
}
