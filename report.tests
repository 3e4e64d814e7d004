import ./error_budget { BurnIn }
import ./verdict { judge }

fn event(sequence: u64, slot: Str, rank: Int) -> Event {
  Event { sequence, location: Location { slot, rank } }
}

fn report_of(events: [Event], budget: Budget) -> Text {
  var burn_in =
    BurnIn.new(Map.of_pairs([("A1", Set.of([0, 1])), ("A2", Set<Int>()), ("B1", Set.of([0]))]))
  for entry in events { _ = burn_in.record(entry) }
  text(burn_in.tally, budget, burn_in.uncounted, judge(burn_in.tally, budget))
}

test "a report has every tally, and marks each one that's over its budget" {
  counted = [
    event(1, "A1", 0),
    event(2, "A1", 1),
    event(3, "A1", 1),
    event(4, "B1", 0),
    event(5, "B1", 0),
  ]
  others = [event(1, "A1", 0), event(1, "A1", 0), event(1, "B1", 0)]
  expect report_of(counted[..] + others[..], Budget { rank: 1, machine: 4 }) == """
    slot     rank  errors
    A1          0       1
    A1          1       2  over budget
    A1        all       3
    A2        all       0
    B1          0       2  over budget
    B1        all       2
    machine   all       5  over budget

    budget: 1 for each rank, 4 for the machine
    not counted: 2 repeated, 1 conflicting, 0 outside the layout
    verdict: reject, replace slot A1 rank 1

    """
}

test "a machine that's at its budget passes, with nothing marked" {
  report = report_of([event(1, "A1", 0), event(2, "A2", 0)], Budget { rank: 1, machine: 1 })
  expect not report.contains("over budget")
  expect report.ends_with("1 outside the layout\nverdict: pass\n")
}

test "a warning names the event and the reason" {
  expect warning(event(9, "C1", -1), :outside_layout)
    == "event 9 for slot C1 rank -1 isn't counted: it isn't in the layout"
  expect warning(event(9, "B1", 0), :conflict(Location { slot: "A1", rank: 1 }))
    == "event 9 for slot B1 rank 0 isn't counted: that number is already counted in slot A1 rank 1"
}

test "a slot's name can't send codes to the terminal" {
  expect warning(event(9, "\u{1b}[2J", 0), :outside_layout) is some(line)
    and not line.contains("\u{1b}")
}
