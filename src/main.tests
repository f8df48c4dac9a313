// Runs the commands on random halls. The cases that are written out are in transcripts/.
import server/scenarios { CommandResult, run_command }
import ./geometry { Rect }
import ./hall
import ./ranking
import ./scorer { Scorer }
import ./testing/hall_text
import ./testing/model
import ./testing/model_output { words_by_line }
import ./testing/random_halls { Scale, hall_of_rivals, random_hall }
import ./testing/tool { with_tool }

// Other tests compare the planner's places, the ranking and the reasons with the model. The ones
// here take them as given, and check what's printed of them.
test "plan prints what the model does" (seed: u64, scale: Scale) with scenarios {
  hall = random_hall(seed, scale)
  layout = planner.plan(Layout.confirmed(hall)).layout
  expected = model_output.plan(hall, top_ranked_for_sponsors(hall), layout.places, booth => {
    refusal.of_request(layout, booth)
  })

  with_tool(() => {
    ran = run_command("plan -", input: hall_text.file_of(hall))
    expect ran.stdout.starts_with(model_output.drawing(hall, layout.places))
    expect words_by_line(ran.stdout) == words_by_line(expected)
    expect ran.exit_code == if expected.contains("Not placed") { 1 } else { 0 }
  })
}

// Few random halls move a sponsor, so generated seeds would try hardly any.
test "plan lists each sponsor that isn't where it chose, and nobody else" with scenarios {
  var moved = 0, let_in_late = 0
  with_tool(() => {
    for seed in 0..8000 {
      hall = hall_of_rivals(u64(seed), :small_sponsored)
      (chosen, layout) =
        (top_ranked_for_sponsors(hall), planner.plan(Layout.confirmed(hall)).layout)
      upset = model.sponsors(hall, model.waiting(hall))
        .filter(booth => layout.places[booth] != chosen[booth])
      if upset.is_empty() { continue }

      moved += upset.count(booth => chosen[booth] is not none)
      let_in_late += upset.count(booth => chosen[booth] is none)
      expected = model_output.plan(hall, model.sponsors_choices(hall), layout.places, booth => {
        refusal.of_request(layout, booth)
      })

      expect words_by_line(run_command("plan -", input: hall_text.file_of(hall)).stdout)
        == words_by_line(expected)
    }
  })

  expect moved >= 100 and let_in_late >= 30
}

type FewPlaces = Int where 1 <= it <= 3

test "options prints what the model does" (seed: u64, scale: Scale, few: FewPlaces) with scenarios {
  hall = random_hall(seed, scale)
  layout = Layout.confirmed(hall)
  var scorer = Scorer.of(layout)
  (flag, top) = if scale.is_small() { ("", 10) } else { (" --top {few}", few) }
  with_tool(() => {
    for booth in model.waiting(hall).first_items(3) {
      ranked = ranking.rank(layout, edit scorer, booth).map(candidate => candidate.place)
      ran = run_command("options - N{booth}{flag}", input: hall_text.file_of(hall))
      if ranked.is_empty() {
        stdout = "N{booth} has no valid place. {refusal.of_request(layout, booth)}\n"
        expect ran == CommandResult { exit_code: 1, stdout }
      } else {
        expected = model_output.options(hall, booth, ranked, top)
        expect ran.exit_code == 0 and words_by_line(ran.stdout) == words_by_line(expected)
      }
    }
  })
}

test "confirm prints the hall with the plan's places" (seed: u64, scale: Scale) with scenarios {
  hall = random_hall(seed, scale)
  var settled = copy hall
  for booth, place in planner.plan(Layout.confirmed(hall)).layout.places {
    settled.requests[booth].confirmed = place
  }

  exit_code = if model.waiting(settled).is_empty() { 0 } else { 1 }
  with_tool(() => {
    expect run_command("confirm -", input: hall_text.file_of(hall))
      == CommandResult { exit_code, stdout: hall_text.file_of(settled) }
  })
}

test "what confirm writes reads back, whatever space is around a line" (seed: u64, scale: Scale) {
  var hall = random_hall(seed, scale)
  text = hall_text.with_margins(hall_text.file_of(hall), seed)
  layout = planner.plan(confirmed_layout(text)).layout
  saved = hall_file.with_confirmations(text, layout)
  for booth, place in layout.places { hall.requests[booth].confirmed = place }
  expect saved == hall_text.with_margins(hall_text.file_of(hall), seed)
  expect confirmed_layout(saved).places == layout.places
}

test "a hall with no `smallest` gets what it would with its default written in" (
  seed: u64,
  scale: Scale,
) with scenarios {
  var hall = random_hall(seed, scale)
  hall.smallest = model.default_smallest(hall)
  written = hall_text.file_of(hall)
  left_out = written.replace("smallest", "# smallest")
  with_tool(() => {
    for command in ["plan -", "options - N0"] {
      expect run_command(command, input: left_out) == run_command(command, input: written)
    }

    expect run_command("confirm -", input: left_out).stdout
      == run_command("confirm -", input: written).stdout.replace("smallest", "# smallest")
  })
}

test "booths that were confirmed stay put when more requests come" (seed: u64, scale: Scale) {
  text = hall_text.file_of(random_hall(seed, scale))
  first = planner.plan(confirmed_layout(text)).layout
  saved = hall_file.with_confirmations(text, first)
  expect confirmed_layout(saved).places == first.places

  second = planner.plan(confirmed_layout("{saved}booth Late; 1x2; open 1+; 2 from N0")).layout
  expect second.places[..first.places.size] == first.places
}

// The places once each sponsor has taken the one that the program ranks first. It stands in for
// `model.sponsors_choices`, which is too slow for a large hall.
fn top_ranked_for_sponsors(hall: hall.Hall) -> List<Rect?> {
  var layout = Layout.confirmed(hall)
  for booth in model.sponsors(hall, model.waiting(hall)) {
    var scorer = Scorer.of(layout)
    if ranking.rank(layout, edit scorer, booth).first() is some(best) {
      layout.add(booth, best.place)
    }
  }

  copy layout.places
}
