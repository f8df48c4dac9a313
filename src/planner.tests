import ./hall { Separation }
import ./ranking
import ./scorer { Scorer }
import ./testing/model
import ./testing/random_halls { Scale, SmallScale, hall_of_rivals, random_hall }
import ./testing/sketch { layout_of }

fn planned(rows: Str, booths: [Str], smallest: Str = "2x2") -> List<Text> {
  plan(layout_of(rows, booths, smallest: smallest)).layout.places
    .map(place => place?.text() else "none")
}

test "a hall with no requests has an empty plan" { expect planned("=.", []) == [] }

test "an easy request leaves the only corner to the one that needs it" {
  expect planned("===== =..#. =..#.", ["Easy; 1x2; open 1+", "Corner; 2x2; open 2"])
    == ["E2:E3", "B2:C3"]
}

test "a row is filled with no gaps" {
  booths = ["A; 2x2; open 1", "B; 2x3; open 1", "C; 4x2; open 1"]
  expect planned("========= ......... .........", booths) == ["H2:I3", "E2:G3", "A2:D3"]
}

test "with no `smallest`, alike square booths that fill an island all get a place" {
  (side, count) = (each(2..=8), each(2..=8))
  aisle = "=".repeat(side * count + 2)
  rows = "={".".repeat(side * count)}= ".repeat(side)
  booths = List.filled_by(count, n => "B{n}; {side}x{side}; open 1+")
  expect plan(layout_of("{aisle} {rows}{aisle}", booths.map(booth => booth[..]))).layout
    .is_complete()
}

test "of two requests for the one place, the earlier has it" {
  expect planned("== .. ..", ["A; 2x2; open 1", "B; 2x2; open 1"]) == ["A2:B3", "none"]
}

test "a request that was crowded out gets another try" {
  // Wide has fewer places, so it goes first, and takes D2:F3. That's too near all of Small's.
  booths = ["Wide; 3x2; open 1", "Small; 2x2; open 1; 2 from Wide"]
  expect planned("======= ..#.... ..#....", booths) == ["E2:G3", "A2:B3"]
}

test "it starts again as often as that helps" {
  // The first try leaves out B, the second leaves out C, and the third fits them all.
  rows = "=.==.=. =.==.=. =.==.=. =.==.=. =.==.=."
  booths = ["A; 3x1; open 2", "B; 1x3; open 1+", "C; 2x1; open 1; 3 from B"]
  expect planned(rows, booths) == ["E1:E3", "B1:B3", "G1:G2"]
}

test "a new booth keeps a confirmed booth's promise" {
  booths = ["Old; 2x2; open 1; at A2:B3; 2 from New", "New; 2x2; open 1"]
  expect planned("====== ...... ......", booths) == ["A2:B3", "E2:F3"]
  expect planned("===== ..... .....", booths) == ["A2:B3", "none"]
}

test "by the model, each booth's place is valid, and the others have none" (
  seed: u64,
  scale: Scale,
) {
  hall = random_hall(seed, scale)
  layout = plan(Layout.confirmed(hall)).layout
  for booth, place in layout.places {
    if hall.requests[booth].confirmed is some(confirmed) { expect place == confirmed }
    valid = model.valid_places(hall, layout.places, booth)
    expect if place is some(rect) { valid.has(rect) } else { valid.is_empty() }
  }
}

test "nobody is left out who'd fit if one unconfirmed rival stood elsewhere" (
  seed: u64,
  scale: SmallScale,
) {
  hall = hall_of_rivals(seed, scale)
  expect not would_fit_by_a_move(hall, plan(Layout.confirmed(hall)).layout.places)
}

fn would_fit_by_a_move(hall: hall.Hall, places: [Rect?]) -> Bool {
  for booth in model.waiting(hall).filter(each => places[each] is none) {
    for rival in model.movable_rivals(hall, places, booth) {
      for elsewhere in model.valid_places(hall, places, rival) {
        if model.valid_places(hall, model.with_place(places, rival, elsewhere), booth) != [] {
          return true
        }
      }
    }
  }

  false
}

test "the plan is the model's" (seed: u64, scale: SmallScale) {
  hall = random_hall(seed, scale)
  expect plan(Layout.confirmed(hall)).layout.places == model.plan(hall)
}

// Only about one hall in forty gains by starting again, so generated seeds would try few of them.
test "where starting again helps, the plan is the model's" {
  (scale, seeds) =
    each((Scale.small, 2000), (Scale.small_zoned, 8000), (Scale.small_sponsored, 12000))
  var helped = 0
  for seed in 0..seeds {
    hall = random_hall(u64(seed), scale)
    confirmed = Layout.confirmed(hall)
    sponsored = place_sponsors(confirmed)
    first_try = place_in_order(sponsored, hardest_first(sponsored)).places
    places = best_try(sponsored).places
    if places == first_try { continue }

    helped += 1
    expect model.booked(places) > model.booked(first_try)
    expect places == model.best_try(hall)
    expect plan(confirmed).layout.places == model.plan(hall)
  }

  expect helped >= 40
}

test "a rival moves though it was the one who asked for the distance" {
  booths = ["Acme; 2x2; open 1; 3 from Globex", "Globex; 2x2; open 1"]
  expect planned("======== ...#.... ...#....", booths) == ["A2:B3", "G2:H3"]
}

test "a booth moves to let in a request that has several rivals" {
  booths = [
    "Acme; 2x2; open 1",
    "Globex; 2x2; open 1; 4 from Initech",
    "Initech; 2x2; open 1; 3 from Acme",
  ]
  expect planned("=========== ...#..#.... ...#..#....", booths) == ["J2:K3", "H2:I3", "A2:B3"]
}

test "a rival moves that stood in the very spot" {
  booths = ["Acme; 4x2; open 1+", "Globex; 4x2; open 1+; 2 from Acme"]
  expect planned("=========== ..........= ..........= ...#..#...=", booths) == ["G2:J3", "A2:D3"]
}

test "a move can make room for a request that was passed over" {
  rows = "============== .....#.....#.= .............= ....#.#......="
  booths = [
    "Acme; 2x2; open 1+; 4 from Globex",
    "Globex; 2x2; open 1+",
    "Initech; 4x3; open 1",
    "Hooli; 2x2; open 1; 5 from Acme; 1 from Stark",
    "Stark; 3x2; open 1+; 3 from Acme; 5 from Initech",
  ]
  expect planned(rows, booths) == ["L3:M4", "C2:D3", "H2:K4", "none", "A2:B4"]
}

test "a request stays out if more than one rival would have to move" {
  booths = [
    "Acme; 2x2; open 1",
    "Globex; 2x2; open 1; 3 from Initech",
    "Initech; 2x2; open 1; 2 from Acme",
  ]
  expect planned("======== ........ ........", booths) == ["A2:B3", "C2:D3", "none"]
}

// Only about one hall of rivals in forty gains by a move.
test "where room is made, the plan is the model's, and nobody loses by it" {
  (scale, seeds) =
    each((Scale.small, 8000), (Scale.small_zoned, 24000), (Scale.small_sponsored, 8000))
  var helped = 0
  for seed in 0..seeds {
    hall = hall_of_rivals(u64(seed), scale)
    confirmed = Layout.confirmed(hall)
    (before, after) = (best_try(place_sponsors(confirmed)).places, plan(confirmed).layout.places)
    if after == before { continue }

    helped += 1
    expect after == model.plan(hall)
    expect model.booked(after) > model.booked(before)
    for booth, place in after {
      if hall.requests[booth].confirmed is some(promised) { expect place == promised }
      valid = model.valid_places(hall, after, booth)
      expect if place is some(rect) {
        valid.has(rect)
      } else {
        before[booth] is none and valid == []
      }
    }
  }

  expect helped >= 150
}

// Only here do many requests that are left out have the same rivals.
test "where all the requests keep apart from each other, the plan is the model's" (
  seed: u64,
  scale: SmallScale,
) {
  var hall = hall_of_rivals(seed, scale)
  for edit request in hall.requests { request.confirmed = none }
  for asker in 0..hall.requests.size {
    for rival in 0..asker {
      hall.separations.push(Separation { asker, rival, distance: 1 + Int(seed % 3) })
    }
  }

  expect plan(Layout.confirmed(hall)).layout.places == model.plan(hall)
}

test "a sponsor has the one place, though an earlier request wants it" {
  expect planned("== .. ..", ["A; 2x2; open 1", "B; 2x2; open 1; sponsor"]) == ["none", "A2:B3"]
}

test "starting again doesn't go ahead of a sponsor" {
  booths = ["Wide; 3x2; open 1; sponsor", "Small; 2x2; open 1", "Long; 4x2; open 1"]
  expect planned("===== ..... .....", booths) == ["A2:C3", "D2:E3", "none"]
}

test "a sponsor moves if nothing else would let its rival in" {
  rows = "============== .....#..#..... .....#..#....."
  rival = each("Globex; 2x2; open 1; 6 from Acme", "Globex; 2x2; open 1; 6 from Acme; sponsor")
  expect planned(rows, ["Acme; 2x2; open 1; sponsor"]) == ["G2:H3"]
  expect planned(rows, ["Acme; 2x2; open 1; sponsor", rival]) == ["J2:K3", "A2:B3"]
}

// The next three halls came from a search, since few random ones tell these orders apart.
test "a sponsor stays if another booth's move makes room, though that comes later" {
  rows = "======== ..#...=. ...#.... ..#.#... .#..=..."
  booths = [
    "A; 1x2; open 1+; sponsor",
    "B; 3x2; open 1+; sponsor; 3 from A",
    "C; 2x2; open 1+; 5 from D",
    "D; 1x2; open 1+",
  ]
  expect planned(rows, booths, smallest: "3x2") == ["C5:D5", "none", "A2:B3", "H2:H3"]
}

test "once sponsors may move, they're still tried after the other rivals" {
  rows = "========== .#........ .#..#..... .#.....##. .......... #.....=..."
  booths = [
    "A; 1x1; open 1; sponsor; 5 from E; 5 from B",
    "B; 1x1; open 1; 1 from E; 1 from C",
    "C; 1x2; open 1; 1 from E; 5 from A",
    "D; 3x2; open 1+; 3 from B; 1 from E",
    "E; 2x1; open 1+",
  ]
  expect planned(rows, booths, smallest: "2x1") == ["H6:H6", "C2:C2", "A2:A3", "G2:I3", "none"]
}

test "floor that a move frees goes to a sponsor before anybody else" {
  booths = [
    "A; 3x2; open 1+; 1 from B",
    "B; 2x1; open 1+; sponsor",
    "C; 3x1; open 1; sponsor; 1 from D",
    "D; 1x1; open 1; sponsor; 5 from B",
  ]
  expect planned("#.=...##. ..=...#.. ========#", booths, smallest: "2x1")
    == ["none", "B1:B2", "D1:F1", "H2:H2"]
}

test "a sponsor keeps its choice, unless a rival would be turned away for it" {
  (scale, seeds) = each((Scale.small_sponsored, 8000), (Scale.small_with_both, 24000))
  var upset = 0
  for seed in 0..seeds {
    hall = hall_of_rivals(u64(seed), scale)
    confirmed = Layout.confirmed(hall)
    (chosen, places) = (place_sponsors(confirmed).places, plan(confirmed).layout.places)
    if model.sponsors(hall, model.waiting(hall)).all(booth => places[booth] == chosen[booth]) {
      continue
    }

    upset += 1
    expect chosen == model.sponsors_choices(hall) and places == model.plan(hall)
    expect would_fit_by_a_move(hall, model.plan_around_sponsors(hall))
    expect not would_fit_by_a_move(hall, places)
  }

  expect upset >= 100
}

test "a sponsor with no rival stands where options would put it" (seed: u64, is_zoned: Bool) {
  var hall = random_hall(seed, if is_zoned { :large_with_both } else { :small_sponsored })
  places = plan(Layout.confirmed(hall)).layout.places
  for booth in model.sponsors(hall, model.waiting(hall)) {
    layout = Layout.confirmed(hall)
    var scorer = Scorer.of(layout)
    first = ranking.rank(layout, edit scorer, booth).first()?.place
    if first is not none and layout.separations[booth].is_empty() { expect places[booth] == first }
    hall.requests[booth].confirmed = first
  }
}
