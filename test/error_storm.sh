#!/bin/sh
# Runs a large burn-in through the built program: 48 slots of 4 ranks, with 10,000 errors in each
# rank and one more in the last. The log is given twice.
set -eu

scratch=$(mktemp -d)
trap 'rm -rf "$scratch"' EXIT
cd "$scratch"

awk 'BEGIN { for (slot = 0; slot < 48; slot++) print "DIMM_" slot, 0, 1, 2, 3 }' > layout
awk 'BEGIN {
  for (n = 0; n < 1920000; n++) print n, "DIMM_" n % 48, int(n / 48) % 4
  print n, "DIMM_47", 3
}' > log

code=0
"$PROGRAM" --rank-budget 10000 --machine-budget 2000000 layout log log > out || code=$?
test "$code" = 1
test "$(grep -c ' 10000$' out)" = 191
test "$(grep -c 'all  *40000$' out)" = 47

cat > expected <<'END'
DIMM_47     3    10001  over budget
DIMM_47   all    40001
machine   all  1920001

budget: 10000 for each rank, 2000000 for the machine
not counted: 1920001 repeated, 0 conflicting, 0 outside the layout
verdict: reject, replace slot DIMM_47 rank 3
END
tail -n 7 out | diff expected -

# A pipe delivers the log in pieces that end anywhere, and no line is lost between them.
code=0
cat log | "$PROGRAM" --rank-budget 10000 --machine-budget 2000000 layout - log > piped || code=$?
test "$code" = 1
cmp out piped

# Damage at the very end of a long log is still found, and its line is named.
code=0
{ cat log; printf '1920001 DIMM_0'; } \
  | "$PROGRAM" --rank-budget 10000 --machine-budget 2000000 layout - > out 2> err || code=$?
test "$code" = 2
test ! -s out
test "$(cat err)" = 'error-budget: -:1920002: expected SEQUENCE SLOT RANK'

# With the wrong layout, every one of a flood of events still gets its warning.
echo 'A1 0' > layout
head -n 100000 log > part
code=0
"$PROGRAM" --rank-budget 0 --machine-budget 0 layout part > out 2> err || code=$?
test "$code" = 3
test "$(grep -c "isn't in the layout$" err)" = 100000
