import ./hall_file
import ./model

fn ranked(rows: Str, booth: Str) -> List<Text> {
  hall = hall_file.parse("floor\n{rows.replace(" ", "\n")}\nend\nbooth A; {booth}")
  layout = Layout.confirmed(hall)
  var usable = UsableFloor.of(layout)
  rank(layout, edit usable, 0).map(candidate => "{candidate.place.text()} {candidate.usable_left}")
}

test "a place that leaves a sliver ranks last" {
  expect ranked("===== ..... .....", "2x2; open 1") == ["A2:B3 6", "D2:E3 6", "B2:C3 4", "C2:D3 4"]
}

test "of places that leave as much, a snug one comes first and a spare corner last" {
  expect ranked("======= =...... =......", "2x2; open 1+")[..3] == ["F2:G3 8", "D2:E3 8", "B2:C3 8"]
}

test "places are scored as in the model, and the best is the first of them" (seed: u64) {
  hall = hall_file.parse(model.random_hall(seed))
  var layout = Layout.confirmed(hall)
  var usable = UsableFloor.of(layout)
  for booth in 0..min(hall.requests.size, 3) {
    candidates = rank(layout, edit usable, booth)
    for candidate in candidates {
      after = layout.places + [some(candidate.place)]
      expect candidate.usable_left == model.usable_squares(hall, after).size
    }

    chosen = best(layout, edit usable, booth)
    expect chosen == candidates.first()?.place
    place = chosen else continue
    layout.add(booth, place)
    usable.occupy(place)
  }
}
