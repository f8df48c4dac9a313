import ./testing/model
import ./testing/random_halls { Scale, SmallScale, random_hall }
import ./testing/sketch { layout_of }

fn ranked(rows: Str, booth: Str) -> List<Text> {
  layout = layout_of(rows, ["A; {booth}"])
  var scorer = Scorer.of(layout)
  rank(layout, edit scorer, 0)
    .map(candidate => "{candidate.place.text()} {scorer.usable_left(candidate.score)}")
}

test "a place that leaves a sliver ranks last" {
  expect ranked("===== ..... .....", "2x2; open 1") == ["A2:B3 6", "D2:E3 6", "B2:C3 4", "C2:D3 4"]
}

test "of places that leave as much, a snug one comes first and a spare corner last" {
  expect ranked("======= =...... =......", "2x2; open 1+")[..3] == ["F2:G3 8", "D2:E3 8", "B2:C3 8"]
}

test "places are scored as in the model, and the best is the first of them" (
  seed: u64,
  scale: Scale,
) {
  hall = random_hall(seed, scale)
  var layout = Layout.confirmed(hall)
  var scorer = Scorer.of(layout)
  for booth in model.waiting(hall).first_items(3) {
    candidates = rank(layout, edit scorer, booth)

    // The model is slow on a large hall, so there it scores a few places from across the ranking.
    step = if scale.is_small() { 1 } else { 1 + candidates.size / 4 }
    for index in 0..candidates.size by step {
      after = layout.places + [some(candidates[index].place)]
      expect scorer.usable_left(candidates[index].score) == model.usable_squares(hall, after).size
    }

    chosen = best(layout, edit scorer, layout.valid_places(booth))
    expect chosen == candidates.first()?.place
    place = chosen else continue
    layout.add(booth, place)
    scorer.occupy(hall.floor, place)
  }
}

test "the whole ranking is the model's, with its ties" (seed: u64, scale: SmallScale) {
  hall = random_hall(seed, scale)
  layout = Layout.confirmed(hall)
  var scorer = Scorer.of(layout)
  for booth in model.waiting(hall) {
    expect rank(layout, edit scorer, booth).map(candidate => candidate.place)
      == model.ranking(hall, layout.places, booth)
  }
}
