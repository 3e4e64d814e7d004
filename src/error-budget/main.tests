// These tests run the real main on a simulated machine.
import server/scenarios { CommandResult, run_command, start_command, write_file }

const budgets = "--rank-budget 2 --machine-budget 3"

fn with_tool(scene: fn()) {
  scenarios.run(main, autostart: false, files: [("layout", "A1 0 1\nB1 0\n")], scene)
}

fn run_on(log: Str) -> CommandResult { run_command("{budgets} layout -", input: log) }

fn day_names(count: Size) -> List<Text> { List.filled_by(count, day => "day{day}") }

fn no_verdict(message: Str) -> CommandResult {
  CommandResult { exit_code: 2, stderr: "error-budget: {message}\n" }
}

test "logs that overlap count each event once" with scenarios {
  with_tool(() => {
    write_file("monday", "1 A1 0\n2 B1 0\n")
    write_file("tuesday", "\u{feff}# saved on Windows\r\n2 B1 0\r\n3 B1 0")
    expected = """
      slot     rank  errors
      A1          0       1
      A1          1       0
      A1        all       1
      B1          0       2
      B1        all       2
      machine   all       3

      budget: 2 for each rank, 3 for the machine
      not counted: 1 repeated, 0 conflicting, 0 outside the layout
      verdict: pass

      """
    expect run_command("{budgets} layout monday tuesday") == CommandResult { stdout: expected }
  })
}

test "a layout that's joined from files saved on Windows keeps every slot" with scenarios {
  with_tool(() => {
    write_file("layout", "\u{feff}A1 0 1\r\n" + "\u{feff}B1 0\r\n")
    ran = run_on("1 B1 0\n2 B1 0\n3 B1 0\n")
    expect ran.exit_code == 1 and ran.stdout.ends_with("verdict: reject, replace slot B1 rank 0\n")
  })
}

test "bad memory is found in any one of many logs" with scenarios {
  with_tool(() => {
    days = day_names(12)
    for day in days { write_file(day, "") }
    write_file(days[each(0..12)], "1 A1 1\n2 A1 1\n3 A1 1\n")
    ran = run_command("{budgets} layout {days.join(" ")}")
    expect ran.exit_code == 1 and ran.stdout.ends_with("verdict: reject, replace slot A1 rank 1\n")
  })
}

test "damage to any one of many logs stops the verdict, even after a budget is spent"
    with scenarios {
  with_tool(() => {
    days = day_names(5)
    for day in days { write_file(day, "1 A1 1\n2 A1 1\n3 A1 1\n") }
    damaged = days[each(0..5)]
    write_file(damaged, "4 A1")
    expect run_command("{budgets} layout {days.join(" ")}")
      == no_verdict("{damaged}:1: expected SEQUENCE SLOT RANK")
  })
}

test "a long line is read whole, in a layout or a log" with scenarios {
  with_tool(() => {
    gap = " ".repeat(each(300, 70_000))
    write_file("layout", "A1 0{gap}1\n")
    ran = run_on("1 A1 1\n2{gap}A1 1\n{gap}3 A1 1\n")
    expect ran.exit_code == 1 and ran.stdout.ends_with("verdict: reject, replace slot A1 rank 1\n")
  })
}

test "every slot of a long layout is counted" with scenarios {
  with_tool(() => {
    write_file("layout", List.filled_by(1000, n => "S{n} 0").join("\n"))
    ran = run_on(List.filled_by(1000, n => "{n} S{n} 0").join("\n"))
    expect ran.stderr == "" and ran.stdout.contains("machine   all    1000  over budget\n")
  })
}

test "an empty log passes" with scenarios {
  with_tool(() => {
    ran = run_on("")
    expect ran.exit_code == 0 and ran.stdout.ends_with("verdict: pass\n")
  })
}

test "a rejection exits with 1, with or without warnings" with scenarios {
  with_tool(() => {
    ran = run_on("1 A1 1\n2 A1 1\n3 A1 1\n" + each("", "4 C1 0\n"))
    expect ran.exit_code == 1 and ran.stdout.ends_with("verdict: reject, replace slot A1 rank 1\n")
  })
}

test "a pass that left out an event says where, and exits with 3" with scenarios {
  with_tool(() => {
    (line, warning) = each(
      ("2 B1 1", "event 2 for slot B1 rank 1 isn't counted: it isn't in the layout"),
      (
        "1 B1 0",
        "event 1 for slot B1 rank 0 isn't counted: that number is already counted in slot A1 rank 0",
      ),
    )
    ran = run_on("1 A1 0\n\n{line}\n")
    expect ran.exit_code == 3 and ran.stdout.ends_with("verdict: pass\n")
    expect ran.stderr == "error-budget: -:3: {warning}\n"
  })
}

test "there's no verdict on a log that's damaged or missing" with scenarios {
  with_tool(() => {
    write_file("whole", "1 A1 0\n")
    write_file("cut", "2 A1 0\n3 A1")
    expect run_command("{budgets} layout whole cut")
      == no_verdict("cut:2: expected SEQUENCE SLOT RANK")
    expect run_command("{budgets} layout whole lost") == no_verdict("lost: no such file or folder")
  })
}

test "there's no verdict on a log that a crash left with a block of zeros" with scenarios {
  with_tool(() => {
    // The zeros took the end of the comment, and events 3 and 4, which would reject the machine.
    zeros = "\u{0}".repeat(20)
    ran = run_on("1 A1 0\n2 A1 0\n# hour{zeros}\n5 B1 0\n")
    expect ran == no_verdict("-:3: the line has a zero byte, so the file is damaged or isn't UTF-8")
  })
}

test "there's no verdict if any part of a layout or a log is zeroed" with scenarios {
  with_tool(() => {
    (name, text) = each(("layout", "# a\nA1 0\nB1\n"), ("log", "1 A1 0\n# a\n2 A1 0\n"))
    start = each(0..text.size)
    end = each(start + 1..=text.size)
    write_file("log", "")
    write_file(name, text[..start] + "\u{0}".repeat(end - start) + text[end..])
    ran = run_command("{budgets} layout log")
    expect ran.exit_code == 2 and ran.stdout == ""
  })
}

test "there's no verdict on a bad layout" with scenarios {
  with_tool(() => {
    write_file("layout", "A1 0\nA1 1\n")
    expect run_on("") == no_verdict("layout:2: this slot is already in the layout")
    write_file("layout", each("", "# to do\n", "A1\nB1\n"))
    expect run_on("") == no_verdict("layout: the layout has no ranks")
  })
}

test "both budgets and a log have to be given" with scenarios {
  with_tool(() => {
    ran = run_command(
      each(
        "{budgets} layout",
        "--rank-budget 2 layout -",
        "--machine-budget 3 layout -",
        "--rank-budget -1 --machine-budget 3 layout -",
      )
    )
    expect ran.exit_code == 2 and ran.stdout == ""
  })
}

test "a report that can't be delivered isn't a pass" with scenarios {
  with_tool(() => {
    write_file("log", "")
    process = start_command("{budgets} layout log")
    process.close_output()
    expect process.wait_for_exit(1m) == 2
  })
}

test "a failing disk gives the right report or no verdict" with scenarios {
  with_tool(() => {
    write_file("monday", "1 A1 0\n2 A1 0\n")
    write_file("tuesday", "3 A1 0\n")
    command = "{budgets} layout monday tuesday"
    right = run_command(command)
    expect right.exit_code == 1

    // The command writes no files, so a kill or a power loss leaves nothing to check.
    ran = simulate(except: [:crash, :power_loss], () => run_command(command))
    expect ran == right or (ran.exit_code == 2 and ran.stdout == "")
  })
}

// The values are few, so that lines often share a number or a rank, or fall outside the layout.
type Few = Int where 0 <= it <= 7
type LineRank = Int where 0 <= it <= 1
type LineSlot = a | b | c
data Line { sequence: Few, slot: LineSlot, rank: LineRank }
data ModelSlot { slot: LineSlot, ranks: List<LineRank> }

test "the command agrees with a plain model" (
  earlier_logs: List<List<Line>>,
  last_log: List<Line>,
  rank_budget: Few,
  machine_budget: Few,
) with scenarios {
  layout = [ModelSlot { slot: :a, ranks: [0, 1] }, ModelSlot { slot: :b, ranks: [0] }]
  expect_model(layout, earlier_logs, last_log, rank_budget, machine_budget)
}

// Slots and ranks come in any order here, which decides a tie, and a slot may be empty.
test "the command agrees with a plain model on any layout" (
  first: (LineSlot, LineRank),
  others: List<(LineSlot, LineRank?)>,
  log: List<Line>,
  rank_budget: Few,
  machine_budget: Few,
) with scenarios {
  var slots = Map<LineSlot, List<LineRank>>()
  for (slot, listed) in others {
    edit ranks = slots.get_or_insert(slot, [])
    if listed is some(rank) { ranks.push_unique(rank) }
  }

  // A layout with no ranks at all is refused, which another test checks.
  slots.get_or_insert(first.0, []).push_unique(first.1)
  layout = slots.map((slot, ranks) => ModelSlot { slot, ranks })
  expect_model(layout, [], log, rank_budget, machine_budget)
}

// Works out the output from the spec's words, with none of the program's code. The last log is
// given on standard input.
fn expect_model(
  layout: [ModelSlot],
  earlier_logs: [List<Line>],
  last_log: List<Line>,
  rank_budget: Few,
  machine_budget: Few,
) {
  days = day_names(earlier_logs.size)
  var counted = List<Line>(), repeated = 0, conflicting = 0, outside = 0, warnings = ""
  for day, log in earlier_logs + [last_log] {
    for index, line in log {
      warning = "error-budget: {days.get(day) else "-"}:{index + 1}: event {line.sequence} "
        + "for {place(line.slot, line.rank)} isn't counted"
      if not layout.any(entry => entry.slot == line.slot and entry.ranks.has(line.rank)) {
        outside += 1
        warnings.add("{warning}: it isn't in the layout\n")
      } else if counted.has(line) {
        repeated += 1
      } else if counted.first_where(earlier => earlier.sequence == line.sequence) is some(first) {
        conflicting += 1
        warnings.add(
          "{warning}: that number is already counted in {place(first.slot, first.rank)}\n"
        )
      } else {
        counted.push(line)
      }
    }
  }

  var rows = "", ranks = List<(Text, Int)>()
  for entry in layout {
    for rank in entry.ranks {
      errors = counted.count(line => line.slot == entry.slot and line.rank == rank)
      rows.add("{entry.slot.name} {rank} {marked(errors, rank_budget)}\n")
      ranks.push((place(entry.slot, rank), errors))
    }

    rows.add("{entry.slot.name} all {counted.count(line => line.slot == entry.slot)}\n")
  }

  ranks.sort_by(rank => -rank.1)  // The sort is stable, so a tie keeps the layout's order.
  (worst, most) = ranks[0]
  is_rejected = most > rank_budget or counted.size > machine_budget

  expected = """
    slot rank errors
    {rows}machine all {marked(counted.size, machine_budget)}

    budget: {rank_budget} for each rank, {machine_budget} for the machine
    not counted: {repeated} repeated, {conflicting} conflicting, {outside} outside the layout
    verdict: {if is_rejected { "reject, replace {worst}" } else { "pass" }}
    """

  with_tool(() => {
    write_file("layout", layout.map(entry => entry.text()).join("\n"))
    for day, log in earlier_logs { write_file(days[day], log_text(log)) }
    ran = run_command(
      "--rank-budget {rank_budget} --machine-budget {machine_budget} layout {days.join(" ")} -",
      input: log_text(last_log),
    )

    expect ran.stdout.lines().map(line => line.words().list().join(" ")).join("\n") == expected
    expect ran.stderr == warnings
    expect ran.exit_code == if is_rejected { 1 } else if conflicting + outside > 0 { 3 } else { 0 }
  })
}

fn place(slot: LineSlot, rank: LineRank) -> Text { "slot {slot.name} rank {rank}" }

fn ModelSlot.text(self) -> Text { "{@slot.name} {@ranks.map(rank => "{rank}").join(" ")}" }

fn log_text(log: [Line]) -> Text {
  log.map(line => "{line.sequence} {line.slot.name} {line.rank}").join("\n")
}

fn marked(errors: Int, budget: Int) -> Text {
  if errors > budget { "{errors} over budget" } else { "{errors}" }
}

// A part of a file. Any part may be empty, and may have been saved on Windows.
data Part { lines: Few, has_mark: Bool, has_cr: Bool }

test "a layout or a log reads the same when it's joined from parts" (parts: List<Part>)
    with scenarios {
  layout = ["A1 0 1", "# CPU 1", "B1 0", "", "B2"]
  log = ["1 B1 0", "# hour 2", "2 A1 1", "", "3 B1 0", "4 C1 0", "5 B1 0"]
  with_tool(() => {
    write_file("layout", layout.join("\n"))
    right = run_on(log.join("\n"))
    expect right.exit_code == 1

    write_file("layout", joined(layout, parts))
    expect run_on(joined(log, parts)) == right
  })
}

// Any lines that the parts leave over come last.
fn joined(lines: [Str], parts: [Part]) -> Text {
  var text = "", rest = lines
  for piece in parts {
    if piece.has_mark { text.add("\u{feff}") }
    taken = rest.first_items(piece.lines)
    for line in taken {
      text.add(if piece.has_cr { "{line}\r\n" } else { "{line}\n" })
    }

    rest = rest[taken.size..]
  }

  text + rest.join("\n")
}
