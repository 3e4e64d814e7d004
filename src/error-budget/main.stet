// The command, which reads a layout and its logs, and prints the tallies and the verdict.

must be proved
must only panic explicitly

import cli
import error_budget { BurnIn, Uncounted, is_over, no_error_is_hidden, verdict_follows_the_stream }
import io
import system
import error_budget/parse
import error_budget/report
import error_budget/tally { Event, Layout }
import error_budget/verdict { Budget, Verdict, judge }

// Tallies a server's corrected memory errors, and passes or rejects it. Exits with 0 for a pass,
// 1 for a rejection, 2 if there's no verdict, and 3 for a pass that had warnings.
data Options {
  layout: cli.File,      // a line for each slot: SLOT RANK...
  logs: Logs,            // a line for each error: SEQUENCE SLOT RANK (- is standard input)
  rank_budget: Size,     // the most errors that any one rank may have
  machine_budget: Size,  // the most errors that the whole machine may have
}

// A log has to be named, or a script that forgot it would pass every machine on empty input.
type Logs = List<cli.FileOrDash> where it.size > 0

Options is cli.Cli { layout as "LAYOUT", logs as "LOG" }

type BadInput { message: Text }

// Passes each line and its number to `handle`, and adds the place to any problem that it finds.
fn read_lines(path: Path?, name: Str, handle: fn([u8], Size) fails parse.Problem) {
  var number: Size = 0
  io.reader_or_stdin(path).each_line(line => {
    number += 1
    handle(line, number)
  }) catch parse.Problem(problem) {
    fail BadInput { message: "{name}:{number}: {problem.message}" }
  }
}

fn read_layout(file: cli.File) -> Layout {
  claim before io.reader_or_stdin(path) { identical(path, some(file.path())) }
  claim if succeeds {
    io.Reader.each_line returned _ and parse.add_layout_line never failed
  }

  claim if succeeds {
    any _, ranks in result { ranks.size > 0 }
  }

  // The layout is just what its lines built: it starts empty, and only they change it.
  claim before parse.add_layout_line(given, _) {
    if parse.add_layout_line called { was_built(given) } else { given.is_empty() }
  }

  claim if succeeds { was_built(result) }

  proof maps_go_by_entries()
  var layout: Layout = Map()
  read_lines(file.path(), file.text(), (line, _) => parse.add_layout_line(edit layout, line))
  if layout.all((_, ranks) => ranks.is_empty()) {
    fail BadInput { message: "{file.text()}: the layout has no ranks" }
  }

  layout
}

spec fn was_built(layout: Layout) -> Bool {
  last parse.add_layout_line(built, _) returned _ and identical(built, layout)
}

fn read_log(log: cli.FileOrDash, edit burn_in: BurnIn) {
  claim before io.reader_or_stdin(path) { identical(path, log.path()) }
  claim if succeeds {
    io.Reader.each_line returned _ and parse.log_line never failed
  }

  // A log that opens and is read to its end is never refused afterward.
  claim if fails { io.reader_or_stdin failed _ or io.Reader.each_line failed _ }

  // The burn-in keeps what it had, and gains just the events that were read.
  claim identical(burn_in.layout, old burn_in.layout)
  claim (old burn_in.events).is_prefix_of(burn_in.events)
  claim if succeeds {
    every parse.log_line(_) returned found {
      if found is some(event) { burn_in.events.has(event) }
    }
  }

  claim every event in burn_in.events { (old burn_in.events).has(event) or was_read(event) }

  read_lines(log.path(), log.text(), (line, number) => {
    record_line(edit burn_in, line, log.text(), number)
  })
}

spec fn was_read(event: Event) -> Bool {
  any parse.log_line(_) returned found { found == event }
}

fn record_line(edit burn_in: BurnIn, line: [u8], name: Str, number: Size) {
  claim fails == (parse.log_line(line) fails _)
  claim identical(burn_in.layout, old burn_in.layout)

  // A line's event is recorded once, and gets a warning unless it's counted where it says.
  claim if parse.log_line(line) returns some(event) {
    burn_in.events == old burn_in.events + [event] and (say called) == not burn_in.is_counted(event)
  } else {
    identical(burn_in, old burn_in) and say never called
  }

  event = parse.log_line(line) else return
  outcome = burn_in.record(event)
  if report.warning(event, outcome) is some(warning) { say("{name}:{number}: {warning}") }
}

fn exit_code(verdict: Verdict, uncounted: Uncounted) -> u8 {
  // A script never takes a rejection, or a pass that may be missing errors, for a clean pass.
  claim (result == 1) == (verdict is :reject(_))
  claim (result == 0)
    == (verdict is :pass and uncounted.conflicting + uncounted.outside_layout == 0)
  claim (result == 3) == (verdict is :pass and uncounted.conflicting + uncounted.outside_layout > 0)

  match verdict {
    :reject(_) => 1
    :pass if uncounted.may_hide_errors() => 3
    :pass => 0
  }
}

// Prints the report, and returns the exit code.
fn conclude(burn_in: BurnIn, budget: Budget) -> u8 {
  // The exit code follows from the stream of events.
  claim if succeeds {
    result
      == if is_over(burn_in.errors(), budget) {
        1
      } else if every event in burn_in.events { burn_in.is_counted(event) } {
        0
      } else {
        3
      }
  }

  // It's only given once the report on the same burn-in has been printed.
  claim if succeeds {
    io.printed()
      == report.text(burn_in.tally, budget, burn_in.uncounted, judge(burn_in.tally, budget)).bytes
  }

  proof verdict_follows_the_stream(burn_in, budget)
  proof no_error_is_hidden(burn_in)
  verdict = judge(burn_in.tally, budget)
  io.write_stdout(report.text(burn_in.tally, budget, burn_in.uncounted, verdict))
  exit_code(verdict, burn_in.uncounted)
}

fn run(options: Options) -> u8 {
  // Each log is read in its turn, and nothing is judged unless all of them were read.
  claim before read_log(log, _) { identical(options.logs.get(read_log.calls.size), some(log)) }
  claim before judge(_, _) {
    read_log.calls.size == options.logs.size and read_log never failed
  }

  // Only trouble in reading or writing can stop the verdict.
  claim if fails {
    read_layout failed _ or read_log failed _ or io.write_stdout failed _
  }

  // What's judged is the layout and the budgets that were given, and the events of all the logs.
  claim if succeeds { conclude returned result }
  claim before conclude(_, budget) {
    budget.rank == options.rank_budget and budget.machine == options.machine_budget
  }

  claim before conclude(judged, _) {
    any read_layout(file) returned layout {
      identical(file, options.layout) and identical(layout, judged.layout)
    }
  }

  claim before conclude(judged, _) {
    every parse.log_line(_) returned found {
      if found is some(event) { judged.events.has(event) }
    }
  }

  claim before conclude(judged, _) {
    every event in judged.events { was_read(event) }
  }

  var burn_in = BurnIn.new(read_layout(options.layout))
  for log in options.logs { read_log(log, edit burn_in) }
  conclude(burn_in, Budget { rank: options.rank_budget, machine: options.machine_budget })
}

fn say(message: Str) {
  claim Log.line called

  Log.line("error-budget: {system.unquoted_line(message)}")
}

fn main() -> u8 {
  // Once the options are accepted, the exit code is the verdict's, or 2 if there's no verdict.
  claim cli.read failed _ or run failed _ or run returned result
  claim if run failed _ { result == 2 }
  claim before run(given) {
    any cli.read<Options>(_, _, _, _, _) returned options { identical(given, options) }
  }

  options = cli.read<Options>("error-budget") catch e { return cli.report(e) }
  run(options) catch e {
    match e {
      BadInput(bad) => say(bad.message)
      io.Error(failure) => say(failure.unquoted())
    }

    2
  }
}
