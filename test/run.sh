#!/bin/sh
# Tests the output and exit codes of the built program, $PROGRAM. It runs in an empty folder.
set -eu

# Runs a command, saves what it prints in the files out and err, and checks its exit code.
expect_exit() {
  expected_code=$1
  shift
  code=0
  "$@" > out 2> err || code=$?
  if [ "$code" != "$expected_code" ]; then
    echo "$*: expected exit code $expected_code, but got $code: $(cat err)"
    exit 1
  fi
}

expect_text() {
  grep -qF -- "$2" "$1" || { echo "expected '$2' in $1, but got: $(cat "$1")"; exit 1; }
}

printf 'A 0110\nB 0011\nC 0010\nD 1100\n' > nets
expect_exit 0 "$PROGRAM" load store nets
expect_text out 'loaded 4 nets, 4 vectors'

expect_exit 0 "$PROGRAM" record store good nets
expect_exit 0 "$PROGRAM" diagnose store
expect_text out 'good: pass'

printf 'A 0110\nB 1111\nC 0010\nD 1100\n' > captures
expect_exit 0 "$PROGRAM" record store bad < captures
expect_exit 1 "$PROGRAM" diagnose store
expect_text out 'suspect: open B'
expect_exit 1 "$PROGRAM" diagnose --net B store
expect_text out 'suspect: open B'
expect_exit 2 "$PROGRAM" diagnose --net -VCC store
expect_text err "-VCC isn't in the netlist"

expect_exit 0 "$PROGRAM" record store retested nets
expect_exit 2 "$PROGRAM" record store retested captures
expect_exit 1 "$PROGRAM" diagnose store retested
expect_text out 'conflict: B later read 1111'

expect_exit 0 "$PROGRAM" retest store retested
expect_text out 'retested: test 2 started'
expect_exit 0 "$PROGRAM" record store retested nets
expect_exit 0 "$PROGRAM" history store retested
expect_text out 'retested: pass (test 2)'
expect_exit 0 "$PROGRAM" show --test 1 store retested
expect_exit 1 "$PROGRAM" summary store
expect_text out '3 boards: 1 pass, 1 pass after failing, 1 fail, 0 incomplete'

# A store keeps its first netlist, even if that file is removed.
printf 'A 0110\n' > other
rm store/netlist
expect_exit 2 "$PROGRAM" load store other
expect_text err 'recorded against a different netlist'
expect_exit 0 "$PROGRAM" load store nets

for file in store/boards/bad/*; do : > "$file"; done
expect_exit 2 "$PROGRAM" diagnose store
expect_text err "bad: the board's captures are damaged"
expect_text out 'good: pass'

expect_exit 2 "$PROGRAM" load store missing
expect_text err 'no such file or folder'

expect_exit 0 "$PROGRAM" --help
expect_text out usage
