# faultlog

Keeps a board test station's captures in crash-safe files, and decodes each failing board into the
shorts and opens that would produce what it read.

Build it with `stet release -o out/faultlog`, and put `out` on your PATH.

    faultlog load STORE [NETLIST]            make the folder STORE for a netlist
    faultlog record STORE BOARD [CAPTURES]   save a board's captures
    faultlog show STORE BOARD                print them again
    faultlog diagnose STORE [BOARDS...]      report on these boards, or on all

Netlists and captures come from a file or from standard input. Each line has a net's name and a 0 or
a 1 for each vector, of which there may be up to 128. Blank lines and `# comments` are skipped.

```sh
printf 'CLK 0110\nRESET 0011\nD0 0010\nD1 1100\n' | faultlog load store
printf 'CLK 0110\nRESET 0011\nD0 0010\nD1 1100\n' | faultlog record store SN1
printf 'CLK 0010\nRESET 0010\nD0 0010\nD1 1100\n' | faultlog record store SN2
printf 'CLK 0110\nD1 1111\n' | faultlog record store SN3
faultlog diagnose store
```

The last command prints:

```text
SN1: pass
SN2: fail, 2 nets misread
  CLK read 0010, expected 0110
  RESET read 0010, expected 0011
  ambiguous: 3 suspects would each read 0010
    short CLK RESET (most likely: it explains every misread)
    short CLK D0
    short RESET D0
SN3: fail, 1 net misread, only 2 of 4 nets captured
  D1 read 1111, expected 1100
  suspect: open D1
```

A short is a suspect if both of its nets read the AND of their codes, and an open is one if its net
read all ones. On SN2, the short of CLK and RESET reads as D0's own code, so D0 may be part of it. A
short is also a suspect if one of its nets misread as that AND and the other wasn't captured, which
is noted, as in `short CLK RESET (RESET not captured)`. A net that misread and is in no suspect is
listed as `unexplained`.

`record` prints `saved NET` once that capture is on disk, so a station can keep the pipe open and
send captures as it takes them. After a crash, run `record` again with the rest of the board, or with
all of it. There's no separate step for recovery.

A net's first capture is never replaced, so record a retest under a new name, such as `SN1.2`. If a
later reading differs, `record` keeps it as a conflict, refuses it and stops. The board then fails for
good, though `show`, the misreads and the suspects still go by the first captures:

```text
SN1: fail, readings conflict
  conflict: RESET later read 1111
```

The exit code is 0 for success, 1 if `diagnose` reported a board that failed or is incomplete, and 2
for an error.

A store keeps its first netlist. If its `netlist` file is damaged, rename that file and load it again.
Each board's log has the netlist's fingerprint, so any other is refused.

Record and diagnose from one account. Each board's folder and log can be read only by the account
that recorded it.

## What's proved
For any netlist and any captures:
- The diagnosis holds every short and every open that's a suspect by the rules above, each once, and
  no others.
- Once a net has misread, it holds every single short or open that would give just the captures so
  far, however few nets were captured.
- Shorts that would read alike share one finding, whose pattern is the AND of each one's two codes.
  Each open has a finding of its own.
- A board passes exactly when every net was captured and read its code and there's no conflict, and
  it then has no suspects. It fails exactly when there's a conflict or a net misread, as one has if
  there's a suspect. Otherwise it's incomplete.
- The misread nets are those that read something other than their codes, and the unexplained ones
  are those of them that are in no suspect. Each is listed once, in the netlist's order.
- A suspect is the most likely exactly when it would give just the captures so far, and no other
  short or open would.
- A net is refused exactly when it has the wrong number of bits, a code of all ones, or another
  net's name or code.
- A capture is accepted exactly when it has the right number of bits, and names a net that has no
  different capture. It goes to that net alone, and never replaces another.
- A reading is kept as a conflict exactly when it has the right number of bits, and names a net that
  has a different capture. Conflicts are kept in order, each once, and none is dropped.

These proofs stop at the diagnosis as a value, before it's printed. For what's saved:
- Whatever captures are sent, in whatever batches, the records that are made of them replay to the
  board that was recorded, with its conflicts. A record with another netlist's fingerprint adds
  nothing to a board. Any other is either replayed whole or refused.
- A batch's captures are confirmed only after its record was given to the log, the log said that it
  was synced, and the board's receipt was saved. Just those before the first refusal are confirmed.
  A conflict is refused only after those same steps.
- The bytes that are saved for a netlist read back as the same nets and codes.

These stop at the files. That a log gives back the records that it was given rests on `server/wal`,
which has proofs of its own, and on a disk that keeps what it syncs. That `saved NET` is printed for
nothing but those confirmations, and that a receipt describes its log, is only tested.

## What's only tested
- Reading the text, ordering the suspects, printing the report and choosing the exit code. For
  generated boards, the whole report is compared with a plain model's.
- Confirmed captures survive, and reports don't change, when a simulation kills the program, cuts the
  power or fails the disk at each file operation, for boards of up to 320 nets and 128 vectors. The
  power is also cut between batches, for boards of 1 to 128 vectors and of up to 4,000 nets.
- A conflict that `record` has reported survives the same faults, on a board of four nets.
- Commands can run at the same time, and a board can be diagnosed while it's being recorded.
- Different netlists get different fingerprints (SHA-256), and each command refuses a board or a
  netlist that doesn't match. Captures that the first release saved have none, so they can't be
  checked (NOTES.md).
- Damage is reported, as below.
- A new board's name can't begin with a dot. Stray dot files in `receipts/` are passed over, and the
  loss of an older board with such a name is reported (NOTES.md).

## What's checked at run time
Each time a board is read, its records are checked against their checksums and the netlist's
fingerprint, and against the board's receipt, which has the number of confirmed captures and a
checksum of their records and the conflicts'. So a log that has been changed, cut short, emptied,
removed or replaced by another is reported, unless it still begins with all of those records. The
netlist and the receipts have checksums of their own. Neither a log nor a receipt has its board's
name, so if both are moved or copied to another name, they're read as that board's.

A board has no receipt if that was removed, or if only the first release has recorded it. Its captures
can then go missing without a report: if its last run crashed and the log is damaged, if
`captures.end` is damaged along with the log, or if the board's folder is gone. The board can't pass
until they're sent again. But a board that loses both its receipt and a conflict in that way can
pass, as can one whose log and receipt are both put back from before the conflict.

## Speed
A board of 100,000 nets and 128 vectors took 0.4 s to record and 0.1 s to diagnose, and diagnosing
2,000 boards of 2,000 nets took 2 s. Each confirmation takes three syncs, which came to about 1 ms,
and captures that arrive together share them.

On a partly captured board, each net that misread as a short might is tried against each net that
wasn't captured. With 50,000 of each, that took 7 s.

The worst case is a dead board that reads all zeros, where any two nets whose codes have no 1 in
common are a suspect. Each suspect takes about 50 bytes of memory.

| Codes | Nets | Suspects | Time | Memory |
|-|-|-|-|-|
| counting from 1 | 16,000 | 2 million | 0.5 s | 0.1 GB |
| counting from 1 | 100,000 | 53 million | 20 s | 2.6 GB |
| three 1s in each | 16,000 | 105 million | 12 s | 5 GB |

## Layout
src/decode has the netlist and the diagnosis, and can't touch a file. src/storage has the store's
files: `netlist`, and for each board a write-ahead log in `boards/NAME` and a receipt for its captures
in `receipts/NAME`. src/command has the subcommands and their text. src/first_release has a store that
the first release saved, for the tests.
