import ./testing/model
import ./testing/random_halls { Scale, random_hall }

test "a place that's tried again scores what a first try would, whatever was added since" (
  seed: u64,
  scale: Scale,
  picks: [(u16, Bool); 14],
) {
  hall = random_hall(seed, scale)
  var layout = Layout.confirmed(hall)
  var trials = Trials.of(layout)
  for booth in model.waiting(hall) {
    (pick, skips_trials) = picks[booth]
    valid = layout.valid_places(booth)
    if valid.is_empty() { continue }

    if not skips_trials { expect_fresh_scores(layout, edit trials) }
    added = valid[Int(pick) % valid.size]
    layout.add(booth, added)
    trials.occupy(hall.floor, added)
  }

  expect_fresh_scores(layout, edit trials)
}

fn expect_fresh_scores(layout: Layout, edit trials: Trials) {
  var usable = UsableFloor.of(layout)
  for place in model.free_rects(layout.hall, layout.places).filter(place => place.area() <= 6) {
    expect trials.candidate(layout, place) == Candidate.of(layout, place, usable.left_by(place))
  }
}
