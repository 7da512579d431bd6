# Notes

## Open questions about the spec
None.

## Rules that must always hold
1. Once the station is told that a capture is saved, it's never lost or changed, even if the power
   fails mid-board.
2. The diagnosis names every short and every open that predicts what its nets read, and no others. A
   short with a net that wasn't captured counts only if its other net misread. `--net` leaves out
   only the findings in which no suspect names its net.
3. A short reads as the bitwise AND of its two nets' codes, and an open reads as all ones.
4. A test whose captures all match has no suspects, and a board passes only if every net was
   captured and matched in its latest test, and none later read differently in that test.
5. When several faults would produce the same capture, the report names them all and says that it's
   ambiguous. With `--net`, it names all of them or none: an ambiguous finding is printed whole.
6. A board's report after a crash is the same as it was before.
7. Damaged files are reported, and never turned into a diagnosis. If any test is damaged or lost,
   even an empty one, its board is damaged. README.md says what can be missed without a full receipt.
8. A board is only diagnosed against the netlist that it was recorded against.
9. Once a net has misread, the report names every single short or open that would give just the
   captures so far. With `--net`, that holds if the report has any suspect.
10. Once `record` has said that a reading differs, that test never passes, even after a power loss.
    Damage to the kept reading is reported.
11. Once `retest` has said that a test started, the board is never judged by an earlier test or its
    captures, even after a power loss.
12. A retest never loses or changes an earlier test's captures, conflicts or report.
13. `diagnose`, `history` and `summary` agree on every board's verdict.
14. `diagnose --net` never leaves out a board on which that net misread in the latest test, unless
    the board is reported as an error.
15. `--net` changes no board's first line, and with a net from the netlist it changes no exit code.
16. Text after a carriage return is never dropped as part of a comment.
17. Once `record` has succeeded, losing any of that board's captures is reported, while its receipt is
    kept.
18. A net is never called cleared in a test in which it misread or conflicted.

## Other rules
- A suspect is matched net by net, and not against the whole board. If A and B short and read as C's
  code, then A-C and B-C are suspects too, since C may be part of that short.
- A list of suspects is never cut short, even if it takes gigabytes. If memory runs out, the boards
  after it aren't reported.
- A netlist is refused if a code is all ones, since that net's open would read as good.
- A store keeps its first netlist. Loading it again succeeds, and loading another is refused, even if
  only the order of the nets differs. That holds after the `netlist` file is removed, unless no
  board has any captures.
- A store that has lost its netlist takes none on trust. Logs from the first release don't say which
  netlist they had, and a damaged log can't, so with only such boards `load` refuses every netlist.
  Someone who's sure can load it into a new store and copy that store's `netlist` file, which nothing
  can check against those boards.
- A net's name is one printable word, and case matters. A comment's `#` has to stand alone, so
  `#RESET` is a name.
- White space is a space, a tab, a form feed or a carriage return. So a comment may have carriage
  returns before its `#` or after its last word, but not in between, even if a `#` comes next.
- A board's name is its folder's, so it's printable, has no slash and isn't `.` or `..`.
- `record` refuses to start a board whose name begins with a dot, and makes nothing for it. A board
  that already has such a name works like any other.
- Captures may come in any order. Sending one again is confirmed again, and changes nothing.
- `record` stops at the first line that it refuses, and the lines before that stay saved. Going on
  could mix a retest's captures with the first test's. It keeps that line only if it's a conflict.
- A test's conflicts are listed in the order received, and once for the same net and bits. Its other
  nets can still be recorded.
- Only one run may record or retest a board at a time, and a second is refused. Different boards may
  be recorded at once.
- A `retest` that crashed or met a failing disk may have started its test without saying so. Run it
  again before recording.
- Only `history` prints the `cleared` and `newly misread` lines. The two kinds are mixed, in the
  netlist's order.
- `summary` leaves out any board that `diagnose` gives an error for, such as one with another
  netlist. With no boards, it prints a line of zeros and exits with 0. Its numbers have no commas.
- Starting a new board prints a line on standard error, which says that its log was created.
- A board that has never had a capture isn't listed, and it's an error to name one.
- A partly captured test is `incomplete` unless a net has misread or readings conflict.
- A short's nets are in the netlist's order. Shorts go by their first net and then their second, and
  findings of shorts by their first suspect. Opens come after them.
- "Most likely" is printed only in an ambiguous finding, and only when exactly one suspect explains
  every misread.
- "None is enough alone" is printed only in an ambiguous finding. It counts a net that misread as the
  finding's pattern even if that net is `unexplained`, and goes by first captures. With `--net`, it
  still counts every net.
- Several opens aren't ambiguous, though they all read as ones, since each has its own net.
- `--net` takes the next argument as the net's name, even if it looks like an option. If it's given
  twice, the last one counts.
- Boards are reported in the order given, or else by name, byte by byte.
- A damaged board is reported on standard error and can't be recorded or retested. None of its tests
  can be shown. The others are still diagnosed, and the exit code is 2.
- A link that leads out of `boards/` or `receipts/` isn't followed. That board is reported as an
  error, and the others are still diagnosed. The store itself may be reached through a link.
- A board whose folder is gone is damaged too. To take a board out of a store, move both
  `boards/NAME` and `receipts/NAME`.
- A damaged receipt makes its board damaged until it's removed, and the next `record` or `retest`
  that succeeds makes it again. Any other file that's put in `receipts/` is taken for a damaged
  receipt, unless it's a dot file.
- Every command passes over a dot file in `receipts/` that has no board's folder, unless it's a sound
  receipt, which is reported as a lost board. One that can't be read might be, so it's an error.
- A crash can leave a sound receipt there as `.NAME.HEX.saving~`. That's passed over too, so long as
  NAME's log has the records that it was saved for. So move it as well when you take NAME out. An
  old board with such a name can be lost without a report, if NAME's log begins with its records.
- Damage that leaves every capture readable, as in the log's spare file, may go unreported.
