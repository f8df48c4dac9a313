// The command line. This is the only module that reads or prints.
import cli
import io
import system
import ./hall_file { Mistake }
import ./layout { Layout }
import ./planner
import ./refusal
import ./report

// Finds places for exhibition booths, and wastes as little floor as it can.
type Command =
  | plan(hall: cli.FileOrDash)                          // place every request, and draw the plan
  | options(hall: cli.FileOrDash, name: Text, Listing)  // rank the places for one request
  | confirm(hall: cli.FileOrDash)                       // print HALL with its plan confirmed

data Listing {
  top: Top = 10,  // how many places to list
}

type Top = Int where it >= 1

Command is cli.Cli
Listing is cli.Cli

table Exit    | code: u8 {
  placed      | 0
  not_placed  | 1
  bad_input   | 2
  lost_output | 3
}

data Outcome { output: Text, exit: Exit }

fn read_text(file: cli.FileOrDash) -> Text {
  io.reader_or_stdin(file.path()).read_all().into_text()
    else fail Mistake { line: none, message: "the file isn't UTF-8" }
}

fn confirmed_layout(text: Str) -> Layout {
  claim if succeeds { result.has_only_confirmations() }

  hall = hall_file.parse(text)
  Layout.confirmed(hall) catch bad {
    fail Mistake {
      line: hall.requests[bad.booth].line,
      message: refusal.of_confirmation(hall, bad),
    }
  }
}

fn list_options(confirmed: Layout, name: Str, top: Top) -> Outcome {
  proved require confirmed.keeps_confirmations()

  booth = confirmed.hall.find(name)
    else fail Mistake { line: none, message: "there's no booth named {name}" }

  request = confirmed.hall.requests[booth]
  if request.confirmed is some(place) {
    fail Mistake {
      line: request.line,
      message: "{request.name} is already confirmed at {place.text()}",
    }
  }

  if confirmed.valid_places(booth).is_empty() {
    reason = refusal.of_request(confirmed, booth)
    return Outcome { output: "{request.name} has no valid place. {reason}\n", exit: :not_placed }
  }

  Outcome { output: report.options(confirmed, booth, top), exit: :placed }
}

fn exit_for(layout: Layout) -> Exit {
  if layout.is_complete() { :placed } else { :not_placed }
}

fn run(command: Command) -> Outcome {
  match command {
    :plan(file) => {
      plan = planner.plan(confirmed_layout(read_text(file)))
      Outcome { output: report.plan(plan), exit: exit_for(plan.layout) }
    }
    :options(file, name, listing) =>
      list_options(confirmed_layout(read_text(file)), name, listing.top)
    :confirm(file) => {
      text = read_text(file)
      layout = planner.plan(confirmed_layout(text)).layout
      Outcome { output: hall_file.with_confirmations(text, layout), exit: exit_for(layout) }
    }
  }
}

fn report_error(exit: Exit, message: Str) -> u8 {
  io.report(exit.code, "booths: {system.unquoted_line(message)}")
}

// Prints `output`, and returns `code` unless some of it was lost.
fn finish(output: Str, code: u8) -> u8 {
  io.with_stdout(add => add(output)) catch e {
    return report_error(:lost_output, "the output is incomplete: {e}")
  }

  code
}

fn main() -> u8 {
  command = cli.read<Command>("booths", prints_help: false) catch e {
    if e.reason != :help { return cli.report(e) }
    return finish(e.help.map(line => "{line.unquoted()}\n").join(""), 0)
  }

  outcome = run(command) catch e {
    return report_error(:bad_input, match e {
      Mistake(mistake) => mistake.text()
      io.Error(cause) => "{cause}"
    })
  }

  finish(outcome.output, outcome.exit.code)
}
