import ./hall_file
import ./model

fn planned(rows: Str, booths: [Str]) -> List<Text> {
  lines = booths.map(booth => "booth {booth}").join("\n")
  hall = hall_file.parse("floor\n{rows.replace(" ", "\n")}\nend\n{lines}")
  plan(Layout.confirmed(hall)).places.map(place => place?.text() else "none")
}

test "a hall with no requests has an empty plan" { expect planned("=.", []) == [] }

test "an easy request leaves the only corner to the one that needs it" {
  expect planned("===== =..#. =..#.", ["Easy; 1x2; open 1+", "Corner; 2x2; open 2"])
    == ["E2:E3", "B2:C3"]
}

test "a row is filled with no gaps" {
  booths = ["A; 2x2; open 1", "B; 2x3; open 1", "C; 4x2; open 1"]
  expect planned("========= ......... .........", booths) == ["H2:I3", "E2:G3", "A2:D3"]
}

test "of two requests for the one place, the earlier has it" {
  expect planned("== .. ..", ["A; 2x2; open 1", "B; 2x2; open 1"]) == ["A2:B3", "none"]
}

test "a request that was crowded out gets another try" {
  // Wide has fewer places, so it goes first, and takes D2:F3. That's too near all of Small's.
  booths = ["Wide; 3x2; open 1", "Small; 2x2; open 1; 2 from Wide"]
  expect planned("======= ..#.... ..#....", booths) == ["E2:G3", "A2:B3"]
}

test "a new booth keeps a confirmed booth's promise" {
  booths = ["Old; 2x2; open 1; at A2:B3; 2 from New", "New; 2x2; open 1"]
  expect planned("====== ...... ......", booths) == ["A2:B3", "E2:F3"]
  expect planned("===== ..... .....", booths) == ["A2:B3", "none"]
}

test "by the model, each booth's place is valid, and the others have none" (
  seed: u64,
  scale: model.Scale,
) {
  hall = model.random_hall(seed, scale)
  layout = plan(Layout.confirmed(hall))
  for booth, place in layout.places {
    if hall.requests[booth].confirmed is some(confirmed) { expect place == confirmed }
    valid = model.valid_places(hall, layout.places, booth)
    expect if place is some(rect) { valid.has(rect) } else { valid.is_empty() }
  }
}
