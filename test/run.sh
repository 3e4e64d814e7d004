#!/bin/sh
# Tests the output and exit codes of the built program, $PROGRAM.
set -eu

scratch=$(mktemp -d)
trap 'rm -rf "$scratch"' EXIT
cd "$scratch"

# Runs the program on the layout and these logs, and checks its exit code and its last line.
expect_run() {
  expected="$1 $2"
  shift 2
  code=0
  "$PROGRAM" --rank-budget 1 --machine-budget 2 layout "$@" > out 2> err || code=$?
  actual="$code $(tail -n 1 out)"
  if [ "$actual" != "$expected" ]; then
    echo "$*: expected '$expected', but got '$actual': $(cat err)"
    exit 1
  fi
}

printf 'A1 0 1\nB1 0\n' > layout
printf '1 A1 0\n2 B1 0\n' > log

expect_run 0 'verdict: pass' log log
echo '3 B1 0' | expect_run 1 'verdict: reject, replace slot B1 rank 0' log -
echo '3 C1 0' | expect_run 3 'verdict: pass' log -
grep -qF -- "-:1: event 3 for slot C1 rank 0 isn't counted" err
expect_run 2 '' log missing
expect_run 2 '' log .

# Three months of daily logs, where only the last has the error that's one too many.
for day in $(seq 10 99); do cp log "day$day"; done
expect_run 0 'verdict: pass' day*
echo '3 B1 0' >> day99
expect_run 1 'verdict: reject, replace slot B1 rank 0' day*
