# error-budget

Counts a server's corrected memory errors during burn-in, for each rank, each slot and the whole
machine. It rejects the server if any rank or the machine's total is over its budget, and names the
rank to replace. It's a Stet library with a small command.

## Running it

Build it with `stet release`. A layout has a line for each slot, with its name and then its ranks. A
log has a line for each error, with its sequence number, slot and rank. Blank lines and lines that
begin with `#` are skipped.

```sh
printf '%s\n' 'A1 0 1' 'B1 0' > layout.txt
printf '%s\n' '1 A1 1' '2 B1 0' '3 A1 1' '3 A1 1' '4 C1 0' '5 A1 1' > burn-in.log
out/error-budget --rank-budget 2 --machine-budget 10 layout.txt burn-in.log
```
```text
error-budget: burn-in.log:5: event 4 for slot C1 rank 0 isn't counted: it isn't in the layout
slot     rank  errors
A1          0       0
A1          1       3  over budget
A1        all       3
B1          0       1
B1        all       1
machine   all       4

budget: 2 for each rank, 10 for the machine
not counted: 1 repeated, 0 conflicting, 1 outside the layout
verdict: reject, replace slot A1 rank 1
```

You can name several logs, which may overlap, or `-` for standard input. A tally that equals its
budget is within it. Warnings go to standard error. There's one for each event outside the layout,
and for each conflict, which is a sequence number that's already counted in another rank.

| Exit code | Meaning |
|-|-|
| 0 | Pass |
| 1 | Reject |
| 2 | No verdict: a bad option, input that couldn't be read, or a report that couldn't be written |
| 3 | Pass, but with warnings, so errors may be missing from the tallies |

A log of 20 million events takes about 4 seconds and 1.5 GB. If memory runs out, it exits with 102.

## Using the library

tally.stet counts, error_budget.stet adds the "not counted" figures, and verdict.stet decides.
parse.stet and report.stet read and write the text above. None of them does any I/O. In your own
project, run `stet add DIR lab/error_budget`, with this folder as DIR and any scope in place of `lab`.

```stet
import lab/error_budget { BurnIn }
import lab/error_budget/tally { Event, Location }
import lab/error_budget/verdict { Budget, judge }

test "one error is too many for a budget of zero" {
  var burn_in = BurnIn.new(Map.of_pairs([("A1", Set.of([0, 1]))]))
  location = Location { slot: "A1", rank: 1 }
  expect burn_in.record(Event { sequence: 1, location }) == :counted
  expect burn_in.tally.slots["A1"].errors == 1
  expect judge(burn_in.tally, Budget { rank: 0, machine: 10 }) == :reject(location)
  expect not burn_in.uncounted.may_hide_errors()
}
```

`judge` sees only what was counted, so check `may_hide_errors` before you trust a pass. It's what
makes the command exit with 3.

## What's proved

**Counting,** for any layout and any stream of events. A stream's *errors* are, of its events in the
layout, the first with each sequence number.

- Each rank's tally is the number of the stream's errors in that rank. Each slot's is the sum of its
  ranks', and the machine's is the sum of its slots'.
- An event outside the layout, or whose sequence number is already counted, changes no tally, and
  the caller is told why.
- Every event is in exactly one of four figures: the machine's tally, repeated, conflicting or
  outside the layout. The last two are both zero exactly when every event's sequence number is
  counted in the rank that the event names.
- Later events never drop or move an error. Events that were seen before add none.

**The verdict,** for any budgets.

- A machine is rejected exactly when the stream's errors, in some rank or in all, are over budget.
- The rank to replace has errors, and no rank has more.

**Reading one line,** after any byte-order marks at its start.

- A line is skipped only if it's blank or a comment.
- A line with a zero byte, or with a CR or LF inside it, is refused, even if it's a comment.
- A log's line that's accepted gives the sequence number, slot and rank that are written on it, and
  a well-formed line is always accepted.
- A layout's line that's accepted adds its slot with just the ranks that it lists, and leaves the
  other slots alone.

**The command,** once its options are accepted.

- It reads every log that's named, in order. It gives no verdict unless the layout and all of the
  logs were read with no failure and no line refused.
- It judges by the budgets that it was given, and by just what the layout's lines built. Every event
  that it read is in the stream that it judges, and no other event is.
- If it can't read its input, refuses it or can't write its report, it exits with 2. Otherwise it
  exits with 1 if the stream is over budget, with 0 if it isn't and every event is counted in the
  rank that it names, and else with 3.

## What's only tested

The proofs stop at these jobs:

- Reading the options, and exiting with 2 for a bad one.
- Splitting a file into lines, and passing each one on, once and in order. The proofs begin at the
  lines that are passed on, and don't reach back to the bytes of a file.
- Accepting every well-formed file, and keeping the order of a layout's slots and ranks.
- Breaking a tie between ranks.
- The words and figures that are printed, in the report, the warnings and the error messages.

They're tested by examples, against a plain model on generated layouts and any number of logs, on a
failing disk, on zeroed and joined files, and on two million events from a file and from a pipe. A
script also uses the library from another project.

That a counter, such as a line number, doesn't overflow is checked at run time.

NOTES.md has the open questions and the smaller rules.
