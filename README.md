# error-budget

Counts a server's corrected memory errors during burn-in, for each rank, each slot and the whole
machine. It rejects the server if any rank or the machine's total is over its budget, and names the
rank to replace. It's a Stet library with a small command.

## Running it

Build it with `stet release -o out/error-budget`. A layout has a line for each slot, with its name
and then its ranks. A log has a line for each error, with its sequence number, slot and rank. Blank
lines and lines that begin with `#` are skipped.

```sh
printf '%s\n' 'A1 0 1' 'B1 0' > layout.txt
printf '%s\n' '1 A1 1' '2 B1 0' '3 A1 1' '3 A1 1' '4 C1 0' '5 A1 1' > burn-in.log
out/error-budget --rank-budget 2 --machine-budget 10 layout.txt burn-in.log
```
```text
error-budget: burn-in.log:5: event 4 for slot C1 rank 0 isn't counted: it isn't in the layout
slot     rank  errors
A1          0       0
A1          1       3  over budget
A1        all       3
B1          0       1
B1        all       1
machine   all       4

budget: 2 for each rank, 10 for the machine
not counted: 1 repeated, 0 conflicting, 1 outside the layout
verdict: reject, replace slot A1 rank 1
```

You can name several logs, which may overlap, or `-` for standard input. A tally that equals its
budget is within it. Warnings go to standard error. There's one for each event outside the layout,
and for each conflict, which is a sequence number that's already counted in another rank.

| Exit code | Meaning |
|-|-|
| 0 | Pass |
| 1 | Reject |
| 2 | No verdict: a bad option, input that couldn't be read, or a report that couldn't be written |
| 3 | Pass, but with warnings, so errors may be missing from the tallies |

A log of 20 million events takes about 4 seconds and 1.5 GB.

## Using the library

src/tally.stet counts and src/verdict.stet decides. src/parse.stet and src/report.stet read and
write the text above. None of them does any I/O. In a file beside them:

```stet
import ./tally { Event, Location, Tally }
import ./verdict { Budget, judge }

test "one error is too many for a budget of zero" {
  var tally = Tally.new(Map.of_pairs([("A1", Set.of([0, 1]))]))
  location = Location { slot: "A1", rank: 1 }
  expect tally.record(Event { sequence: 1, location }) == :counted
  expect tally.slots["A1"].errors == 1
  expect judge(tally, Budget { rank: 0, machine: 10 }) == :reject(location)
}
```

## What's proved

For any layout, events and budgets that the library is given:

- Each slot's tally is the sum of its ranks', and the machine's is the sum of its slots'.
- A new event in the layout adds one to the rank that it names, and to no other. Each rank's tally
  is the number of events counted there, and no counted event is later dropped or moved.
- An event outside the layout changes nothing, and the caller is told so.
- An event whose sequence number is already counted changes nothing.
- A machine is rejected exactly when some rank or its total is over budget.
- The rank to replace has errors, and no rank has more.

## What's only tested

Reading the layout and the logs, printing the report and the warnings, and breaking a tie between
ranks. Choosing the exit code from the verdict is proved, but the command around it is only tested:
by examples, against a plain model on generated logs, on a failing disk, and on two million events.

NOTES.md has the open questions and the smaller rules.
