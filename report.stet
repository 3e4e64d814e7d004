// Words the tallies and the verdict for a test engineer.

pub module

must only panic explicitly

import printf
import unicode
import ./error_budget { Uncounted }
import ./tally { Event, Location, Outcome, Tally }
import ./verdict { Budget, Verdict }

// Returns what to tell the engineer about an event, or none if there's nothing odd about it.
pub fn warning(event: Event, outcome: Outcome) -> Text? {
  // Every event outside the layout has a warning, and so has every conflict.
  claim (result is not none) == (outcome is :outside_layout | :conflict(_))

  reason = match outcome {
    :counted | :repeated => return none
    :conflict(first) => "that number is already counted in {name_of(first)}"
    :outside_layout => "it isn't in the layout"
  }

  "event {event.sequence} for {name_of(event.location)} isn't counted: {reason}"
}

// Returns the whole report, whose last line is the verdict.
pub fn text(tally: Tally, budget: Budget, uncounted: Uncounted, verdict: Verdict) -> Text {
  decision = match verdict {
    :pass => "pass"
    :reject(rank) => "reject, replace {name_of(rank)}"
  }

  """
    {tally_table(tally, budget)}
    budget: {budget.rank} for each rank, {budget.machine} for the machine
    not counted: {uncounted_summary(uncounted)}
    verdict: {decision}

    """
}

fn tally_table(tally: Tally, budget: Budget) -> Text {
  var rows: List<List<Text>> = [["slot", "rank", "errors"]]
  for name, slot in tally.slots {
    for rank, errors in slot.ranks {
      rows.push(row(name, "{rank}", errors, budget.rank_is_over(errors)))
    }

    rows.push(row(name, "all", slot.errors))
  }

  rows.push(row("machine", "all", tally.errors, budget.machine_is_over(tally.errors)))
  unicode.format_table(rows, [:left, :right, :right])
}

fn row(slot: Str, rank: Str, errors: Size, is_over: Bool = false) -> List<Text> {
  var cells: List<Text> = [slot, rank, "{errors}"]
  if is_over { cells.push("over budget") }
  cells
}

fn uncounted_summary(lines: Uncounted) -> Text {
  "{lines.repeated} repeated, {lines.conflicting} conflicting, "
    + "{lines.outside_layout} outside the layout"
}

fn name_of(at: Location) -> Text {
  "slot {printf.replace_control_chars(at.slot)} rank {at.rank}"
}
