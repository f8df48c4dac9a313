import ./hall_file
import ./model

fn planned(rows: Str, booths: [Str]) -> List<Text> {
  lines = booths.map(booth => "booth {booth}").join("\n")
  hall = hall_file.parse("floor\n{rows.replace(" ", "\n")}\nend\n{lines}")
  plan(Layout.confirmed(hall)).places.map(place => place?.text() else "none")
}

test "a hall with no requests has an empty plan" { expect planned("=.", []) == [] }

test "an easy request leaves the only corner to the one that needs it" {
  expect planned("===== =..#. =..#.", ["Easy; 1x2; open 1+", "Corner; 2x2; open 2"])
    == ["E2:E3", "B2:C3"]
}

test "a row is filled with no gaps" {
  booths = ["A; 2x2; open 1", "B; 2x3; open 1", "C; 4x2; open 1"]
  expect planned("========= ......... .........", booths) == ["H2:I3", "E2:G3", "A2:D3"]
}

test "of two requests for the one place, the earlier has it" {
  expect planned("== .. ..", ["A; 2x2; open 1", "B; 2x2; open 1"]) == ["A2:B3", "none"]
}

test "a request that was crowded out gets another try" {
  // Wide has fewer places, so it goes first, and takes D2:F3. That's too near all of Small's.
  booths = ["Wide; 3x2; open 1", "Small; 2x2; open 1; 2 from Wide"]
  expect planned("======= ..#.... ..#....", booths) == ["E2:G3", "A2:B3"]
}

test "it starts again as often as that helps" {
  // The first try leaves out B, the second leaves out C, and the third fits them all.
  rows = "=.==.=. =.==.=. =.==.=. =.==.=. =.==.=."
  booths = ["A; 3x1; open 2", "B; 1x3; open 1+", "C; 2x1; open 1; 3 from B"]
  expect planned(rows, booths) == ["E1:E3", "B1:B3", "G1:G2"]
}

test "a new booth keeps a confirmed booth's promise" {
  booths = ["Old; 2x2; open 1; at A2:B3; 2 from New", "New; 2x2; open 1"]
  expect planned("====== ...... ......", booths) == ["A2:B3", "E2:F3"]
  expect planned("===== ..... .....", booths) == ["A2:B3", "none"]
}

test "by the model, each booth's place is valid, and the others have none" (
  seed: u64,
  scale: model.Scale,
) {
  hall = model.random_hall(seed, scale)
  layout = plan(Layout.confirmed(hall))
  for booth, place in layout.places {
    if hall.requests[booth].confirmed is some(confirmed) { expect place == confirmed }
    valid = model.valid_places(hall, layout.places, booth)
    expect if place is some(rect) { valid.has(rect) } else { valid.is_empty() }
  }
}

test "nobody is left out who'd fit if one unconfirmed rival stood elsewhere" (seed: u64) {
  hall = model.hall_of_rivals(seed)
  places = plan(Layout.confirmed(hall)).places
  for booth in model.waiting(hall).filter(each => places[each] is none) {
    for rival in model.movable_rivals(hall, places, booth) {
      for elsewhere in model.valid_places(hall, places, rival) {
        expect model.valid_places(hall, model.with_place(places, rival, elsewhere), booth) == []
      }
    }
  }
}

test "the plan is the model's" (seed: u64) {
  hall = model.random_hall(seed, :small)
  expect plan(Layout.confirmed(hall)).places == model.plan(hall)
}

// Only about one hall in forty gains by starting again, so generated seeds would try few of them.
test "where starting again helps, the plan is the model's" {
  var helped = 0
  for seed in 0..2000 {
    hall = model.random_hall(u64(seed), :small)
    confirmed = Layout.confirmed(hall)
    first_try = place_in_order(confirmed, hardest_first(confirmed)).places
    places = plan(confirmed).places
    if places == first_try { continue }

    helped += 1
    expect model.booked(places) > model.booked(first_try)
    expect places == model.plan(hall)
  }

  expect helped >= 40
}
