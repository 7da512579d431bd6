# faultlog

faultlog keeps a circuit board test station's readings in files that survive a power loss. For each
board that fails, it names the shorts and opens that would produce what the board read.

The station tests a board's nets, which are its wires, in up to 128 steps. Each step is a *vector*,
which drives every net to 0 or 1. A net's *code* is the bits that it's driven with, one for each
vector, and the *netlist* gives each net a different code. A net's *capture* is the bits that it reads
back, and it has *misread* if they aren't its code. Two nets that are shorted together both read the
AND of their codes, and a net that's open reads all ones.

## Diagnosing a board
Build the program with `stet release -o out/faultlog`, and put `out` on your PATH. Then load a netlist
into a new folder, which is called a *store*, record a board's captures, and ask for the diagnosis:

```console
$ printf 'CLK 0110\nRESET 0011\nD0 0010\nD1 1100\n' | faultlog load store
loaded 4 nets, 4 vectors
$ printf 'CLK 0010\nRESET 0010\nD0 0010\nD1 1100\n' | faultlog record store SN1
journal: captures wasn't in store/boards/SN1, so a new empty one was created there
saved CLK
saved RESET
saved D0
saved D1
$ faultlog diagnose store
SN1: fail, 2 nets misread
  CLK read 0010, expected 0110
  RESET read 0010, expected 0011
  ambiguous: 3 suspects would each read 0010
    short CLK RESET (most likely: it explains every misread)
    short CLK D0
    short RESET D0
```

The `journal:` line doesn't mean that anything was lost. It goes to standard error whenever a new
board's log is created. Each `saved` line means that a capture is on disk, so a station can keep the
pipe open and send captures as it takes them. After a crash, run `record` again with the rest of the
board, or with all of it. There's no separate step for recovery.

A short is a suspect if both of its nets read the AND of their codes, and an open is one if its net
read all ones. Here the short of CLK and RESET reads as D0's own code, so D0 may be part of it, and
the finding is *ambiguous*. A report can also say:
- `short CLK RESET (RESET not captured)`, if one net misread as the AND of the two codes, and the
  other wasn't captured.
- `unexplained: D1`, if that net misread and is in no suspect.
- `(none is enough alone)`, if no one suspect in an ambiguous finding names every net that misread as
  its pattern. There may be several shorts, or a bridge of three or more nets, so don't stop at one
  repair.
- `conflict: RESET later read 1111`. A net's first capture in a test is never replaced, so if a later
  reading differs, `record` keeps it as a conflict, refuses it and stops. That test then fails for
  good, though `show`, the misreads and the suspects still go by the first captures.
- `incomplete`, if nothing has misread or conflicted, but some nets haven't been captured.

## Commands
    faultlog load STORE [NETLIST]            make the folder STORE for a netlist, which it keeps
    faultlog record STORE BOARD [CAPTURES]   save captures in a board's latest test
    faultlog retest STORE BOARD              start its next test
    faultlog show STORE BOARD [--test N]     print the latest test's captures, or test N's
    faultlog diagnose STORE [BOARDS...]      report on the latest test of these boards, or of all
    faultlog diagnose STORE [BOARDS...] --net NET
                                             keep only what's about NET
    faultlog history STORE BOARD             report on each of a board's tests
    faultlog summary STORE                   give the yield, and the nets that misread most

The exit code is 0 for success, 1 if `diagnose`, `history` or `summary` found a board whose latest
test failed or is incomplete, and 2 for an error.

Netlists and captures come from a file or from standard input. Each line has a net's name, in which
case matters, and then its bits. Blank lines and `# comments` are skipped. Lines end with LF or CRLF.
A comment is refused if it goes on after a carriage return, since that may hide a line that was meant
to be read.

### Retests
After a repair, `retest` starts the board's next test with no captures. Once it has printed its line,
the board is judged by that test alone. Going on from the first example:

```console
$ faultlog retest store SN1
SN1: test 2 started
$ printf 'CLK 0110\nRESET 0011\nD0 0010\nD1 1111\n' | faultlog record store SN1 > /dev/null
$ faultlog history store SN1
SN1: fail, 2 nets misread (test 1)
  CLK read 0010, expected 0110
  RESET read 0010, expected 0011
  ambiguous: 3 suspects would each read 0010
    short CLK RESET (most likely: it explains every misread)
    short CLK D0
    short RESET D0
SN1: fail, 1 net misread (test 2)
  D1 read 1111, expected 1100
  suspect: open D1
  cleared: CLK
  cleared: RESET
  newly misread: D1
$ faultlog summary store
1 board: 0 pass, 0 pass after failing, 1 fail, 0 incomplete
  CLK misread on 1 board
  RESET misread on 1 board
  D1 misread on 1 board
```

If the latest test has no captures yet, `retest` starts no other, so it can be repeated after a crash.
It refuses a board that has never had a capture, is damaged, has another netlist or is being recorded.

`history` compares each net that a test captured with the last earlier test that captured it. It's
`cleared` if it misread then and reads its code now, and `newly misread` if the reverse. For these
lines, a net that first read its code and then conflicted counts as not captured in that test.

`summary` counts each board by its latest test, and a pass is "after failing" if any earlier test
failed. A net's line counts the boards on which it misread in any test, so a conflict alone doesn't
count.

### Looking at one net
`diagnose --net NET` keeps only what each report says about NET: its misread, the suspects that name
it, its `unexplained` line and its conflicts. NET has to be a whole name from the netlist.

```console
$ printf 'CLK 0100\nRESET 1111\nD0 0010\nD1 0100\n' | faultlog record store SN2 > /dev/null 2>&1
$ faultlog diagnose store --net CLK
SN2: fail, 3 nets misread
  CLK read 0100, expected 0110
  suspect: short CLK D1
```

A board with nothing about NET in its latest test is left out, as SN1 is here, so there may be no
output. Each first line still describes the whole test, and the exit code and any reports of damage
are the same as without `--net`. A suspect counts even if NET read its code or wasn't captured. An
ambiguous finding is printed whole, since a suspect that doesn't name NET may be the real fault.

## The store, and damage to it
A store has three kinds of file, and each has checksums:
- `netlist` has the nets and their codes.
- `boards/NAME` is a board's *log*, whose records have the captures and conflicts of all of its
  tests, and the netlist's fingerprint.
- `receipts/NAME` is its *receipt*, which says what the log should have. A full receipt has the number
  of confirmed captures, and a checksum of the log's records.

Each time a board is read, its log is checked against the netlist and the receipt. With a full
receipt, a log that has been changed, cut short, emptied, removed or replaced is reported, unless it
still begins with all of the records that the receipt was saved for. If any test is damaged or lost,
even an empty one, the whole board is damaged. It's then reported on standard error with exit code 2,
and can't be shown, recorded or retested. The other boards are still diagnosed and counted.

### What to do
- If a board's log is damaged or gone, take the board out of the store, and test it again. Move both
  `boards/NAME` and `receipts/NAME`, and any `receipts/.NAME.HEX.saving~` that a crash left.
- If only its receipt is damaged, remove that, and renew it with
  `faultlog record STORE BOARD < /dev/null`. Any `record` or `retest` that succeeds on a board with
  captures leaves a full receipt, and this one prints nothing and changes no report. The new receipt
  can't show what was lost or replaced before, so look at the board's `history` first.
- If a stray file in `receipts/` is reported as a damaged board, remove it. Only dot files are passed
  over there.
- If `netlist` is damaged, rename it and load the netlist again. Any netlist other than the one that
  the boards were recorded against is refused.

### What can go unnoticed
- A log and a receipt don't have their board's name. If both are moved or copied to another name,
  they're read as that board's, and a board that loses both is simply no longer listed.
- If both are put back from before a conflict, that test can pass. If it's from before a retest, the
  board is judged by the last test that's left, which may have passed.
- A board with no receipt can lose the end of its log: if its last run crashed and the log is damaged,
  if `captures.end` is damaged along with the log, or if its folder is gone. Lost captures keep the
  test from passing until they're sent again, but a lost conflict or test can let the board pass.
- A test whose `retest` stopped before it printed its line can be lost, since the receipt may not have
  it yet.
- Damage that leaves every capture readable, as in the log's spare file, may not be reported.

## Limits
- Record and diagnose from one account, since only the account that recorded a board can read its log.
- A board can't be read where it can't be synced, as may happen on a read-only archive.
- A copy of a store that's in use can hold a damaged board, unless `receipts/` is copied before
  `boards/`.
- A link inside `boards/` to a board's folder counts as a second board.
- A `record` that's refused on a damaged board may first move the log's damaged end into
  `captures.torn`, in the board's folder.
- A byte order mark after the first line becomes part of a net's name.
- A dead board, whose nets all read zeros, can take gigabytes to diagnose (see Speed). Its time grows
  with the square of the nets that read alike, even with few suspects.

### Stores from earlier releases
These still open, with one test for each board if they're from before retests. There's no going back,
since those releases call a log damaged once this one has added to it.
- The first release saved no receipts, and no fingerprints, so its captures can't be checked against
  the netlist.
- The second (6f4fe43) saved old receipts, which have only a number of captures. Until one is renewed
  as above, the log can be replaced by any that has as many captures, so a bad board can pass on a
  good board's log. If that release was killed or lost power, the number may count only that run's
  first captures. The log can then be cut short after those, and the board is judged by what's left.
- Some let a board's name begin with a dot. One that's named like `.NAME.HEX.saving~` can be lost
  without a report, if NAME's log begins with its records.

## What's proved
The proofs cover what's worked out from a netlist and its captures. Reading the input, apart from one
rule below, is only tested. So are picking the boards and tests to report on, and printing the answer.

For one test of a board:
- The diagnosis has every short and every open that's a suspect by the rules above, each once, and no
  others.
- Once a net has misread, it has every single short or open that would give just the captures so far,
  however few nets were captured.
- Shorts that would read alike are grouped as one finding, whose pattern is the AND of each one's two
  codes. Each open is a finding of its own.
- A finding of shorts is marked as "none is enough alone" exactly when no one of them names every net
  that misread as its pattern. No finding is marked if one short or open would give just the captures
  so far. Printing that in an ambiguous finding's heading is only tested.
- A board passes exactly when every net was captured and read its code, and there's no conflict. It
  then has no suspects. It fails exactly when a net misread or there's a conflict, so it always fails
  if it has a suspect. Otherwise it's incomplete.
- The misread nets are those that read something other than their codes, and the unexplained ones
  are those of them that are in no suspect. Each is listed once, in the netlist's order.
- A suspect is the most likely exactly when it would give just the captures so far, and no other
  short or open would.
- `--net` keeps just that net's misread, whether it's unexplained, its conflicts, and each whole
  finding that names it, in their order. A board is left out exactly when there are none of those, so
  never when the net misread.
- If `--net` keeps any suspect, it keeps every single short or open that would give just the captures
  so far, even one on other nets.

For a net or a capture that's sent, up to the first line that's refused:
- A net is refused exactly when it has the wrong number of bits, a code of all ones, or another
  net's name or code.
- A capture is accepted exactly when it has the right number of bits, and names a net that has no
  different capture in this test. It goes to that net alone, and never replaces another.
- A reading is a conflict exactly when it has the right number of bits, and names a net that has a
  different capture in this test. Every conflict is kept, once, in the order that they came.

Across a board's tests:
- A retest keeps every test so far as it was. It adds an empty one exactly when the latest has a
  capture.
- A net is cleared or newly misread exactly by the rule above, and is listed once, in the netlist's
  order. It's never cleared in a test in which it misread or conflicted.
- A summary gives each board one result, by the same rule as its latest test's diagnosis. That's
  "pass after failing" exactly when it passes and an earlier test failed. Adding up the results for
  the first line is only tested.
- A net's count is the number of boards on which it misread in any test. The nets with a count are
  listed, highest first and then in the netlist's order.
- `summary` never looks for suspects.

Of reading the input, just one rule is proved: a line is never skipped as a comment if, after its `#`,
it has a carriage return and then text.

For what's saved, these steps are proved. That confirmed captures survive a crash, from end to end,
is only tested.
- The records that are made for a board's log turn back into the same tests, captures and conflicts,
  however the captures were batched and whatever retests came between them.
- A record that was made for another netlist adds nothing to a board. Any other is either taken whole
  or refused, and one that's taken changes no earlier test.
- Nothing is confirmed until the log has been given its record and has said that it's on disk. That
  goes for a capture, a conflict's refusal and a retest's number. Just the captures before the first
  refusal are confirmed.
- The bytes that are saved for a netlist read back as the same nets and codes.

The log itself is `server/wal`, which has proofs of its own, and needs a disk that keeps what it
syncs. The code around it is only tested: that every record is read back and a refused one is
reported, that the board's receipt is saved before each confirmation and matches its log, and that
`saved NET` and `test N started` are printed only for what's confirmed.

## What's only tested
- Reading the text, ordering the suspects, printing the report and choosing the exit code are compared
  with a plain model, on generated boards. So are `diagnose`, `history`, `summary` and `show`, over
  generated runs of captures, retests and power losses. Both comparisons run `--net` for every net.
- Confirmed captures survive, and reports don't change, when a simulation kills the program, cuts the
  power or fails the disk at each file operation, for boards of up to 320 nets and 128 vectors. The
  power is also cut between batches, for boards of 1 to 128 vectors and of up to 4,000 nets.
- On a board of four nets, a conflict that `record` has reported survives the same faults. So does a
  test that `retest` has said started, and the test before it is reported as it was. So does the full
  receipt that a `record` leaves when it succeeds, even with no captures.
- A `retest` that's refused changes no file.
- Commands can run at the same time, and a board can be diagnosed while it's being recorded.
- Different netlists get different fingerprints (SHA-256), and each command refuses a board or a
  netlist that doesn't match.
- Damage is reported, as above. Those checks run each time that a board is read.
- A new board's name can't begin with a dot, stray dot files in `receipts/` are passed over, and the
  loss of an older board with such a name is reported.
- Stores that three earlier releases saved still open, and the second's receipts can be renewed.

## Speed
A board of 100,000 nets and 128 vectors took 0.4 s to record and 0.1 s to diagnose, and diagnosing
2,000 boards of 2,000 nets took 2 s. Each confirmation takes three syncs, which came to about 1 ms,
and captures that arrive together share them.

Every command on a board reads all of its tests. With 20 tests of 100,000 nets, `diagnose`, `history`
and `summary` each took 0.4 s, and `retest` 0.7 s. Each test takes about 2 MB of memory there,
however few nets it captured.

On a partly captured board, each net that misread as a short might is tried against each net that
wasn't captured. With 50,000 of each, that took 7 s.

The worst case is a dead board, where any two nets whose codes have no 1 in common are a suspect, and
each suspect takes about 50 bytes. Only that test's report costs this, so it doesn't slow `summary`,
or `diagnose` of a later test. With `--net`, `diagnose` still finds every suspect, so it takes as
much memory, even for a board that it then leaves out.

| Codes | Nets | Suspects | Time | Memory |
|-|-|-|-|-|
| counting from 1 | 16,000 | 2 million | 0.5 s | 0.1 GB |
| counting from 1 | 100,000 | 53 million | 20 s | 2.6 GB |
| three 1s in each | 16,000 | 105 million | 12 s | 5 GB |

## Layout
- src/decode has the netlist, a board's tests, the diagnosis and the lot's counts. It can't touch a
  file.
- src/storage reads and writes the store's files.
- src/command has the subcommands and their text.
- src/tests runs the commands on a simulated machine, with a file for each subject. Its folder
  support has the shared helpers, the plain model and the stores that earlier releases saved.
- test has scripts that run the built program.

NOTES.md has the rules that must always hold, and the finer ones that this page leaves out.
