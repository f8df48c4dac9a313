import ./testing/model
import ./testing/random_halls { Scale, random_hall }

test "a remembered score is what a fresh one would be, whatever was added since" (
  seed: u64,
  scale: Scale,
  picks: [(u16, Bool); 14],
) {
  hall = random_hall(seed, scale)
  var layout = Layout.confirmed(hall)
  var scorer = Scorer.of(layout)
  for booth in model.waiting(hall) {
    (pick, skips_scoring) = picks[booth]
    valid = layout.valid_places(booth)
    if valid.is_empty() { continue }

    if not skips_scoring { expect_fresh_scores(layout, edit scorer) }
    added = valid[Int(pick) % valid.size]
    layout.add(booth, added)
    scorer.occupy(hall.floor, added)
  }

  expect_fresh_scores(layout, edit scorer)
}

fn expect_fresh_scores(layout: Layout, edit scorer: Scorer) {
  var usable = UsableFloor.of(layout)
  for place in model.free_rects(layout.hall, layout.places).filter(place => place.area() <= 6) {
    cost = usable.squares() - usable.left_by(place)
    expect scorer.remembered_score(layout, place) == Score.of(layout, place, cost)
  }
}
