// Scores places, and remembers a score until a booth is added near enough to change it. Where every
// place makes scrap, each turn would otherwise score them all again.
import ./candidate { Score }
import ./floor { Floor }
import ./geometry { Rect, share_a_square }
import ./ground { Ground, far_booths_change_no_cost }
import ./layout { Layout }
import ./usable { UsableFloor }

// How a place scored when `as_of` booths had been added.
data Memo { score: Score, surroundings: Rect, as_of: Size }

pub type Scorer {
  pub readonly usable: UsableFloor,
  by_place: Map<Rect, Memo>,
  changes: List<Rect>,  // the surroundings of each booth that was added, oldest first
}
  claim every place, memo in @by_place { memo.holds(place, @usable.ground, @changes) }

// Whether the cost is still right, unless a booth has since been added nearby.
spec fn Memo.holds(self, place: Rect, ground: Ground, changes: [Rect]) -> Bool {
  ground.floor.surrounds(@surroundings, place)
    and @as_of <= changes.size
    and (@score.cost == ground.cost_of(place)
      or any at in @as_of..changes.size { share_a_square(changes[at], @surroundings) })
}

pub spec fn Scorer.measures(self, layout: Layout) -> Bool { @usable.measures(layout) }

pub fn Scorer.of(layout: Layout) -> Scorer {
  claim result.measures(layout)

  Scorer { usable: UsableFloor.of(layout), by_place: Map(), changes: [] }
}

// Takes away `place`, which has to be plain floor.
pub fn Scorer.occupy(edit self, floor: Floor, place: Rect) {
  proved require identical(floor, @usable.ground.floor) and floor.is_all_floor(place)
  claim identical(@usable.ground, (old @usable.ground).adding(place))

  surroundings = floor.surroundings(place)
  prove every scored, memo in @by_place {
    share_a_square(surroundings, memo.surroundings)
      or @usable.ground.adding(place).cost_of(scored) == @usable.ground.cost_of(scored)
  } by {
    if not share_a_square(surroundings, memo.surroundings) {
      far_booths_change_no_cost(@usable.ground, scored, memo.surroundings, place, surroundings)
    }
  }

  @usable.occupy(place)
  @changes.push(surroundings)
}

// Scores a booth at `place` afresh, which is quicker for a place that won't come up again.
pub fn Scorer.score(edit self, layout: Layout, place: Rect) -> Score {
  proved require @measures(layout) and layout.hall.floor.is_all_floor(place)
  claim result.cost == @usable.ground.cost_of(place)
  claim identical(@usable.ground, old @usable.ground)

  left = @usable.left_by(place)
  Score.of(layout, place, cost: @usable.squares() - left)
}

// The same as `score`, but from memory unless the place's surroundings have changed.
pub fn Scorer.remembered_score(edit self, layout: Layout, place: Rect) -> Score {
  proved require @measures(layout) and layout.hall.floor.is_all_floor(place)
  claim result.cost == @usable.ground.cost_of(place)
  claim identical(@usable.ground, old @usable.ground)

  if edit @by_place.get(place) is some(memo) {
    if not @changes[memo.as_of..].any(change => change.overlaps(memo.surroundings)) {
      memo.as_of = @changes.size
      return memo.score
    }
  }

  score = @score(layout, place)
  surroundings = layout.hall.floor.surroundings(place)
  @by_place[place] = Memo { score, surroundings, as_of: @changes.size }
  score
}

// How many squares of the whole hall would be usable with a booth that has this score.
pub spec fn Scorer.leaves(self, score: Score) -> Int {
  @usable.ground.usable_squares() - score.cost
}

pub fn Scorer.usable_left(self, score: Score) -> Int {
  claim result == @leaves(score)

  @usable.squares() - score.cost
}
