# Notes

## Open questions
SPEC.md leaves these open. Each says what the program does today.

1. **Do sequence numbers restart when the server reboots?** They're taken to be unique over the
   whole burn-in. If two lines give one number to different ranks of the layout, the first is
   counted and the second is reported as a conflict. If they give it to the same rank, the second
   looks like any repeat. So if numbers do restart, a bad rank is undercounted, and **can pass with
   exit code 0**. Telling them apart would need a boot number on each line. With a conflict, the
   order of the logs can decide between a rejection and a pass that exits with 3.
2. **Should a machine pass when events were outside its layout?** SPEC.md rejects only for a budget,
   so the verdict is pass. But a wrong layout can hide bad memory, so a pass with such events, or
   with conflicts, exits with 3 and not 0.
3. **Does an event outside the layout use up its sequence number?** No. A later line with that
   number and a rank of the layout is counted, so that a garbled line can't hide a real error.
4. **Which rank is replaced when several are over budget, or only the machine is?** The one with the
   most errors, and the first in the layout on a tie. The report marks every rank that's over.
5. **Can ranks have different budgets?** No. There's one budget for each rank and one for the machine.
6. **Should a log that may be incomplete be refused?** The format has no end marker, so each of
   these looks whole, and **can pass bad memory with exit code 0**:
   - An empty log, as from `zcat missing.gz |`. A clean machine's log is empty too.
   - A log that's cut off between lines, or that's still being written. A file is read up to the
     size that it had when it was opened.
   - A log that's cut off inside a rank's digits, so that an error in rank 12 counts in rank 1. The
     last line needs no line end. Asking for one would catch this, but refuse some hand-made files.

   A required last line, such as `end`, would catch them all, if the logger can write one.
7. **Can a slot's name be a number?** Yes. But a layout's line such as `0 0 1` is then also an event,
   so a layout that's named as a log by mistake adds errors with no warning. A keyword on the
   layout's lines would rule that out.

## Rules that must always hold
1. A slot's tally is the sum of its ranks' tallies, and the machine's is the sum of its slots'.
2. Every event in the layout is counted in exactly one rank, the one that it names, and stays there.
3. An event for a slot or rank that isn't in the layout is reported and never counted.
4. An event is counted once, however many lines repeat its sequence number.
5. A machine is rejected exactly when some rank or the machine's total is over its budget.
6. A rejection names a rank that has errors, and no other rank has more.
7. A verdict covers every log that's named. None is given on a layout or a log that couldn't be read
   in full.
8. Every event that isn't counted is in exactly one of the "not counted" figures. A pass exits with
   0 only if all of them were plain repeats.

## Other rules
- Each line of a log is one error. A line with a fourth word is refused, since that might be a count.
- Slots' names are compared exactly, so `a1` isn't `A1`. They can't hold spaces or begin with `#`.
- A rank is a signed 64-bit whole number, and a sequence number an unsigned one. `07` is the same
  as `7`. Sequence numbers may have gaps, and may come in any order.
- A layout is refused if it lists a slot twice, lists a rank twice in one slot, or has no ranks at
  all. A slot with no ranks is an empty slot.
- At least one log has to be named. If a budget is given twice, the last one is used.
- Every line outside the layout gets a warning, even if it repeats an earlier one.
- Files are UTF-8. Byte-order marks are ignored at the start of any line, so files can be joined.
- A CR inside a line is refused, and so is a file whose lines end with just CR.
- A zero byte is refused, even in a comment, since a crash can leave zeros in place of lines.
