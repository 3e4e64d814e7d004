#!/bin/sh
# Adds the library to a new project, as a test engineer would, and judges a machine from there.
set -eu

library=$PWD
scratch=$(mktemp -d)
trap 'rm -rf "$scratch"' EXIT
cd "$scratch"

stet new station tool empty
cd station
stet add "$library" lab/error_budget

cat > src/main.stet <<'END'
import lab/error_budget { BurnIn }
import lab/error_budget/parse
import lab/error_budget/report
import lab/error_budget/tally { Layout }
import lab/error_budget/verdict { Budget, judge }

fn main() {
  var layout: Layout = Map()
  parse.add_layout_line(edit layout, "A1 0 1")
  var burn_in = BurnIn.new(layout)
  for line in "1 A1 1\n1 A1 1\n2 A1 1\n3 C1 0".lines() {
    if parse.log_line(line) is some(event) { _ = burn_in.record(event) }
  }

  budget = Budget { rank: 1, machine: 9 }
  Console.print(report.text(burn_in.tally, budget, burn_in.uncounted, judge(burn_in.tally, budget)))
}
END

cat > expected <<'END'
slot     rank  errors
A1          0       0
A1          1       2  over budget
A1        all       2
machine   all       2

budget: 1 for each rank, 9 for the machine
not counted: 1 repeated, 0 conflicting, 1 outside the layout
verdict: reject, replace slot A1 rank 1

END
stet run src/main.stet > out
diff expected out
