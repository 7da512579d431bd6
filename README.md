# faultlog

Keeps a board test station's captures in crash-safe files, and decodes each failing board into the
shorts and opens that would produce what it read.

Build it with `stet release -o out/faultlog`, and put `out` on your PATH.

    faultlog load STORE [NETLIST]            make the folder STORE for a netlist
    faultlog record STORE BOARD [CAPTURES]   save captures in a board's latest test
    faultlog retest STORE BOARD              start its next test
    faultlog show STORE BOARD [--test N]     print the latest test's captures, or test N's
    faultlog diagnose STORE [BOARDS...]      report on the latest test of these boards, or of all
    faultlog diagnose STORE [BOARDS...] --net NET
                                             keep only what's about NET
    faultlog history STORE BOARD             report on each of a board's tests
    faultlog summary STORE                   give the yield, and the nets that misread most

Netlists and captures come from a file or from standard input. Each line has a net's name and a 0 or
a 1 for each vector, of which there may be up to 128. Blank lines and `# comments` are skipped. Lines
end with LF or CRLF. A comment is refused if there's a carriage return after its `#` with any text
further on, since that may be a line that was meant to be read.

```sh
printf 'CLK 0110\nRESET 0011\nD0 0010\nD1 1100\n' | faultlog load store
printf 'CLK 0110\nRESET 0011\nD0 0010\nD1 1100\n' | faultlog record store SN1
printf 'CLK 0010\nRESET 0010\nD0 0010\nD1 1100\n' | faultlog record store SN2
printf 'CLK 0110\nD1 1111\n' | faultlog record store SN3
faultlog diagnose store
```

The last command prints:

```text
SN1: pass
SN2: fail, 2 nets misread
  CLK read 0010, expected 0110
  RESET read 0010, expected 0011
  ambiguous: 3 suspects would each read 0010
    short CLK RESET (most likely: it explains every misread)
    short CLK D0
    short RESET D0
SN3: fail, 1 net misread, only 2 of 4 nets captured
  D1 read 1111, expected 1100
  suspect: open D1
```

A short is a suspect if both of its nets read the AND of their codes, and an open is one if its net
read all ones. On SN2, the short of CLK and RESET reads as D0's own code, so D0 may be part of it. A
short is also a suspect if one of its nets misread as that AND and the other wasn't captured, which
is noted, as in `short CLK RESET (RESET not captured)`. A net that misread and is in no suspect is
listed as `unexplained`.

If no one suspect in an ambiguous finding names every net that misread as its pattern, the heading
says so. This can mean several shorts, or a bridge of three or more nets, so don't stop at one repair:

```text
  ambiguous: 2 suspects would each read 0000 (none is enough alone)
```

Nets that read their own code or another pattern, or weren't captured, don't count toward that.

`record` prints `saved NET` once that capture is on disk, so a station can keep the pipe open and
send captures as it takes them. After a crash, run `record` again with the rest of the board, or with
all of it. There's no separate step for recovery.

A net's first capture in a test is never replaced. If a later reading differs, `record` keeps it as a
conflict, refuses it and stops. That test then fails for good, though `show`, the misreads and the
suspects still go by the first captures:

```text
SN1: fail, readings conflict
  conflict: RESET later read 1111
```

The exit code is 0 for success, 1 if `diagnose`, `history` or `summary` found a board whose latest
test failed or is incomplete, and 2 for an error.

A store keeps its first netlist. If its `netlist` file is damaged, rename that file and load it again.
Each board's log has the netlist's fingerprint, so any other is refused.

Record and diagnose from one account. Each board's folder and log can be read only by the account
that recorded it.

## Retests
After a repair, run `retest`, which starts the board's next test with no captures. It prints
`SN3: test 2 started` once that's on disk, and from then on the board is judged by that test alone. If
the latest test has no captures yet, it starts no other, so it can be repeated after a crash. It
refuses a board that has never had a capture, is damaged, has another netlist or is being recorded.

Going on from the first example:

```sh
faultlog retest store SN3
printf 'CLK 0110\nRESET 0011\nD0 0010\nD1 1100\n' | faultlog record store SN3
faultlog history store SN3
faultlog summary store
```

The last two commands print:

```text
SN3: fail, 1 net misread, only 2 of 4 nets captured (test 1)
  D1 read 1111, expected 1100
  suspect: open D1
SN3: pass (test 2)
  cleared: D1
3 boards: 1 pass, 1 pass after failing, 1 fail, 0 incomplete
  CLK misread on 1 board
  RESET misread on 1 board
  D1 misread on 1 board
```

`history` compares each net that a test captured with the last earlier test that captured it. It's
`cleared` if it misread then and reads its code now, and `newly misread` if the reverse. For these
lines, a net that first read its code and then conflicted counts as not captured in that test.

`summary` counts each board by its latest test, and a pass is "after failing" if any earlier test
failed. A net's line counts the boards on which it misread in any test. A damaged board is reported
on standard error, and isn't counted.

A store from an earlier release opens with one test for each board. There's no going back, since
those releases call a log damaged once this one has added to it.

## Looking at one net
`diagnose --net NET` keeps only what each report says about NET: its misread, the suspects that name
it, its `unexplained` line and its conflicts. Going on from the examples above:

```sh
printf 'CLK 0100\nRESET 1111\nD0 0010\nD1 0100\n' | faultlog record store SN4
faultlog diagnose store --net D1
```

The last command prints:

```text
SN4: fail, 3 nets misread
  D1 read 0100, expected 1100
  suspect: short CLK D1
```

A board's first line still describes its whole latest test. A board with nothing about NET in that
test is left out, as SN3 is now, so there may be no output. The exit code is the same as without
`--net`, and a damaged board is still reported on standard error.

A suspect counts even if NET read its code or wasn't captured. If it's one of an ambiguous finding's,
the whole finding is printed, since a suspect that doesn't name NET may be the real fault.

NET is a whole name from the netlist, such as `D1` or `-12V`, and case matters. Any other is an error.

## What's proved
The proofs cover what's worked out from a netlist and its captures. Reading the input, apart from one
rule below, is only tested. So are picking the boards and tests to report on, and printing the answer.

For one test of a board:
- The diagnosis has every short and every open that's a suspect by the rules above, each once, and no
  others.
- Once a net has misread, it has every single short or open that would give just the captures so far,
  however few nets were captured.
- Shorts that would read alike are grouped as one finding, whose pattern is the AND of each one's two
  codes. Each open is a finding of its own.
- A finding of shorts is marked as "none is enough alone" exactly when no one of them names every net
  that misread as its pattern. No finding is marked if one short or open would give just the captures
  so far. Printing that in an ambiguous finding's heading is only tested.
- A board passes exactly when every net was captured and read its code, and there's no conflict. It
  then has no suspects. It fails exactly when a net misread or there's a conflict, so it always fails
  if it has a suspect. Otherwise it's incomplete.
- The misread nets are those that read something other than their codes, and the unexplained ones
  are those of them that are in no suspect. Each is listed once, in the netlist's order.
- A suspect is the most likely exactly when it would give just the captures so far, and no other
  short or open would.
- `--net` keeps just that net's misread, whether it's unexplained, its conflicts, and each whole
  finding that names it, in their order. A board is left out exactly when there are none of those, so
  never when the net misread.
- If `--net` keeps any suspect, it keeps every single short or open that would give just the captures
  so far, even one on other nets.

For a net or a capture that's sent, up to the first line that's refused:
- A net is refused exactly when it has the wrong number of bits, a code of all ones, or another
  net's name or code.
- A capture is accepted exactly when it has the right number of bits, and names a net that has no
  different capture in this test. It goes to that net alone, and never replaces another.
- A reading is a conflict exactly when it has the right number of bits, and names a net that has a
  different capture in this test. Every conflict is kept, once, in the order that they came.

Across a board's tests:
- A retest keeps every test so far as it was. It adds an empty one exactly when the latest has a
  capture.
- A net is cleared or newly misread exactly by the rule above, and is listed once, in the netlist's
  order. It's never cleared in a test in which it misread or conflicted.
- A summary gives each board one result, by the same rule as its latest test's diagnosis. That's
  "pass after failing" exactly when it passes and an earlier test failed. Adding up the results for
  the first line is only tested.
- A net's count is the number of boards on which it misread in any test. The nets with a count are
  listed, highest first and then in the netlist's order.
- `summary` never looks for suspects.

Of reading the input, just one rule is proved: a line is never skipped as a comment if, after its `#`,
it has a carriage return and then text.

For what's saved, these steps are proved. That confirmed captures survive a crash, from end to end,
is only tested.
- The records that are made for a board's log turn back into the same tests, captures and conflicts,
  however the captures were batched and whatever retests came between them.
- A record that was made for another netlist adds nothing to a board. Any other is either taken whole
  or refused, and one that's taken changes no earlier test.
- Nothing is confirmed until the log has been given its record and has said that it's on disk. That
  goes for a capture, a conflict's refusal and a retest's number. Just the captures before the first
  refusal are confirmed.
- The bytes that are saved for a netlist read back as the same nets and codes.

The log itself is `server/wal`, which has proofs of its own, and needs a disk that keeps what it
syncs. The code around it is only tested: that every record is read back and a refused one is
reported, that the board's receipt is saved before each confirmation and matches its log, and that
`saved NET` and `test N started` are printed only for what's confirmed.

## What's only tested
- Reading the text, ordering the suspects, printing the report and choosing the exit code. For
  generated boards, the whole report is compared with a plain model's. So are `diagnose`, `history`,
  `summary` and `show`, over generated runs of captures, retests and power losses.
- `--net` picks the net that it names, and changes no first line or exit code. Both of those
  comparisons run it for every net.
- Confirmed captures survive, and reports don't change, when a simulation kills the program, cuts the
  power or fails the disk at each file operation, for boards of up to 320 nets and 128 vectors. The
  power is also cut between batches, for boards of 1 to 128 vectors and of up to 4,000 nets.
- A conflict that `record` has reported survives the same faults, on a board of four nets. So does a
  test that `retest` has said started, and the test before it is reported as it was.
- A `retest` that's refused changes no file.
- A `record` that succeeds leaves a full receipt that survives a power loss, even with no captures and
  under the same faults. Renewing one is also tried on a store that the second release saved.
- Commands can run at the same time, and a board can be diagnosed while it's being recorded.
- Different netlists get different fingerprints (SHA-256), and each command refuses a board or a
  netlist that doesn't match. Captures that the first release saved have none, so they can't be
  checked (NOTES.md).
- Damage is reported, as below.
- A new board's name can't begin with a dot. Stray dot files in `receipts/` are passed over, and the
  loss of an older board with such a name is reported (NOTES.md).

## What's checked at run time
Each time a board is read, its records are checked against their checksums and the netlist's
fingerprint, and against the board's receipt. A full receipt has the number of confirmed captures and
a checksum of the records of its captures, conflicts and retests. With one, a log that has been
changed, cut short, emptied, removed or replaced by another is reported, unless it still begins with
all of those records. All of a board's tests are in that log, so if any is damaged or lost, even an
empty one, the whole board is damaged. The netlist and the receipts have checksums of their own.
Neither a log nor a receipt has its board's name, so if both are moved or copied to another name,
they're read as that board's.

A receipt from the second release (6f4fe43) isn't full, since it has only a number of captures. Until
it's renewed, as below, two kinds of damage can go without a report:
- The log can be replaced by another that has as many captures, or more. So a bad board can pass on a
  good board's log.
- If that release was killed or lost power, the number may count only the first captures of that run.
  The log can then be cut short after those, and the board is called incomplete, or judged by the
  captures that are left.

A board has no receipt if that was removed, or if only the first release has recorded it. Its captures
can then go missing without a report: if its last run crashed and the log is damaged, if
`captures.end` is damaged along with the log, or if the board's folder is gone. The test can't pass
until they're sent again. But a test that loses both its receipt and a conflict in that way can pass,
as can one whose log and receipt are both put back from before the conflict.

Whole tests can be lost unnoticed in the same ways: if the board has no receipt and its log loses
its end as above, or if its log and receipt are both put back from before a retest. The board is
then judged by the last test that's left, which may have passed. A test whose `retest` stopped
before it printed its line can be lost unnoticed too, since the receipt may not have it yet. A board
that loses both its folder and its receipt is simply no longer listed.

### Renewing a receipt
Whenever `record` or `retest` succeeds on a board that has captures, it leaves a full receipt on disk.
So to renew one that's missing or from the second release, send `record` no captures. That prints
nothing and changes no report. If the receipt is damaged, remove it first.

```sh
faultlog record store SN1 < /dev/null
```

The new receipt is for the log as it is now, and can't show what was lost or replaced before. So look
at the board's `history` first.

## Speed
A board of 100,000 nets and 128 vectors took 0.4 s to record and 0.1 s to diagnose, and diagnosing
2,000 boards of 2,000 nets took 2 s. Each confirmation takes three syncs, which came to about 1 ms,
and captures that arrive together share them.

Every command on a board reads all of its tests. With 20 tests of 100,000 nets, `diagnose`, `history`
and `summary` each took 0.4 s, and `retest` 0.7 s. Each test takes about 2 MB of memory there,
however few nets it captured.

On a partly captured board, each net that misread as a short might is tried against each net that
wasn't captured. With 50,000 of each, that took 7 s.

The worst case is a dead board that reads all zeros, where any two nets whose codes have no 1 in
common are a suspect. Each suspect takes about 50 bytes of memory. Only printing that test's report
costs this, so it doesn't slow `summary`, or `diagnose` of a later test. With `--net`, `diagnose`
still finds every suspect, so it takes as much memory, even for a board that it then leaves out.

| Codes | Nets | Suspects | Time | Memory |
|-|-|-|-|-|
| counting from 1 | 16,000 | 2 million | 0.5 s | 0.1 GB |
| counting from 1 | 100,000 | 53 million | 20 s | 2.6 GB |
| three 1s in each | 16,000 | 105 million | 12 s | 5 GB |

## Layout
src/decode has the netlist, a board's tests, the diagnosis and the lot's counts, and can't touch a
file. src/storage has the store's files: `netlist`, and for each board a write-ahead log in
`boards/NAME` and a receipt for its records in `receipts/NAME`. src/command has the subcommands and
their text. src/tests/support/old_stores has stores that earlier releases
saved, for the tests.
