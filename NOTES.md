# Notes

## Open questions about the spec
None.

## Rules that must always hold
1. Once the station is told that a capture is saved, it's never lost or changed, even if the power
   fails mid-board. A board's report after a crash is the same as it was before.
2. A short reads as the bitwise AND of its two nets' codes, and an open reads as all ones.
3. The diagnosis names every short and every open that predicts what its nets read, and no others. A
   short with a net that wasn't captured counts only if its other net misread. So once a net has
   misread, the report names every single short or open that would give just the captures so far.
4. When several faults would produce the same capture, the report names them all and says that it's
   ambiguous.
5. A test whose captures all match has no suspects. A board passes only if every net was captured and
   matched in its latest test, and none later read differently in that test. Once `record` has said
   that a reading differs, that test never passes, even after a power loss.
6. Damaged files are reported, and never turned into a diagnosis. That goes for a kept conflict, and
   for any test that's damaged or lost, even an empty one. Once `record` has succeeded, losing any of
   that board's captures is reported, while its receipt is kept. README.md says what can be missed
   without a full receipt.
7. A board is only diagnosed against the netlist that it was recorded against.
8. A retest never loses or changes an earlier test's captures, conflicts or report. Once `retest` has
   said that a test started, the board is never judged by an earlier test or its captures, even after
   a power loss.
9. `diagnose`, `history` and `summary` agree on every board's verdict.
10. A net is never called cleared in a test in which it misread or conflicted.
11. `diagnose --net` hides nothing about its net. It leaves out only the findings in which no suspect
    names that net, and prints the others whole. If it prints any suspect, it prints every single
    fault that would give just the captures so far. It never leaves out a board on which the net
    misread in the latest test, unless that board is reported as an error. It changes no board's first
    line, and with a net from the netlist it changes no exit code.
12. Text after a carriage return is never dropped as part of a comment.

## Other rules
### Input and names
- A net's name is one printable word. A comment's `#` has to stand alone, so `#RESET` is a name.
- White space is a space, a tab, a form feed or a carriage return. So a comment may have carriage
  returns before its `#` or after its last word, but not in between, even if a `#` comes next.
- A board's name is its folder's, so it's printable, has no slash and isn't `.` or `..`.
- A name that begins with a dot is a board's only if it already has a folder, or a sound receipt of
  its own. What a crash leaves as `.NAME.HEX.saving~` is NAME's receipt, so long as NAME's log has the
  records that it was saved for. `record` refuses any other dot name and makes nothing for it, and
  every command passes over such a file in `receipts/`. One that can't be read might be a receipt, so
  it's an error.
- `--net` takes the next argument as the net's name, even if it looks like an option. If it's given
  twice, the last one counts.

### Netlists
- Loading a store's netlist again succeeds, and loading another is refused, even if only the order of
  the nets differs. That holds after the `netlist` file is removed, unless no board has any captures.
- A store that has lost its netlist takes none on trust. Logs from the first release don't say which
  netlist they had, and a damaged log can't, so with only such boards `load` refuses every netlist.
  Someone who's sure can load it into a new store and copy that store's `netlist` file, which nothing
  can check against those boards.

### Recording
- Captures may come in any order. Sending one again is confirmed again, and changes nothing.
- `record` stops at the first line that it refuses, and the lines before that stay saved. Going on
  could mix a retest's captures with the first test's. It keeps that line only if it's a conflict, and
  the test's other nets can still be recorded.
- Only one run may record or retest a board at a time, and a second is refused. Different boards may
  be recorded at once.
- A `retest` that crashed or met a failing disk may have started its test without saying so. Run it
  again before recording.

### Reports
- Boards are reported in the order given, or else by name, byte by byte. A board that has never had a
  capture isn't listed, and it's an error to name one.
- A list of suspects is never cut short, even if it takes gigabytes. If memory runs out, the boards
  after it aren't reported.
- A short's nets are in the netlist's order. Shorts go by their first net and then their second, and
  findings of shorts by their first suspect. Opens come after them, and are never ambiguous.
- "Most likely" and "none is enough alone" are printed only in an ambiguous finding. The second goes
  by first captures, and counts every net that misread as the finding's pattern, even one that's
  `unexplained` or that `--net` leaves out.
- `summary` leaves out any board that `diagnose` gives an error for, such as one with another
  netlist. With no boards, it prints a line of zeros and exits with 0. Its numbers have no commas.

### Links
- A link that leads out of `boards/` or `receipts/` isn't followed. That board is reported as an
  error, and the others are still diagnosed. The store itself may be reached through a link.
