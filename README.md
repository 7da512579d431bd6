# faultlog

Keeps a board test station's captures in crash-safe files, and decodes each failing board into the
shorts and opens that would produce what it read.

Build it with `stet release -o out/faultlog`, and put `out` on your PATH.

    faultlog load STORE [NETLIST]            make the folder STORE for a netlist
    faultlog record STORE BOARD [CAPTURES]   save a board's captures
    faultlog show STORE BOARD                print them again
    faultlog diagnose STORE [BOARDS...]      report on these boards, or on all

Netlists and captures come from a file or from standard input. Each line has a net's name and a 0 or
a 1 for each vector, of which there may be up to 128. Blank lines and `# comments` are skipped.

```sh
printf 'CLK 0110\nRESET 0011\nD0 0010\nD1 1100\n' | faultlog load store
printf 'CLK 0110\nRESET 0011\nD0 0010\nD1 1100\n' | faultlog record store SN1
printf 'CLK 0010\nRESET 0010\nD0 0010\nD1 1100\n' | faultlog record store SN2
printf 'CLK 0110\nD1 1111\n' | faultlog record store SN3
faultlog diagnose store
```

The last command prints:

```text
SN1: pass
SN2: fail, 2 nets misread
  CLK read 0010, expected 0110
  RESET read 0010, expected 0011
  ambiguous: 3 suspects would each read 0010
    short CLK RESET (most likely: it explains every misread)
    short CLK D0
    short RESET D0
SN3: fail, 1 net misread, only 2 of 4 nets captured
  D1 read 1111, expected 1100
  suspect: open D1
```

A short is a suspect if both of its nets read the AND of their codes, and an open is one if its net
read all ones. On SN2, the short of CLK and RESET reads as D0's own code, so D0 may be part of it. A
net that misread and is in no suspect is listed as `unexplained`.

`record` prints `saved NET` once that capture is on disk, so a station can keep the pipe open and
send captures as it takes them. After a crash, run `record` again with the rest of the board, or with
all of it. There's no separate step for recovery.

The exit code is 0 for success, 1 if `diagnose` reported a board that failed or is incomplete, and 2
for an error.

## What's proved
For any netlist and any captures:
- The diagnosis holds every short and every open that's a suspect by the rule above, and no others.
- A board passes exactly when every net was captured and read its code, and it then has no suspects.
  A board with any suspect fails.
- No two nets share a name or a code, and no code is all ones.
- A capture that a board accepts goes to the net that it names, and never replaces another.

## What's only tested
- Reading the text, and printing the report, which includes grouping the ambiguous suspects, marking
  the most likely one and listing none twice. Generated boards are compared with a plain model.
- Confirmed captures survive, and reports don't change, when a simulation kills the program, cuts the
  power or fails the disk at each file operation.
- Commands can run at the same time, and a board can be diagnosed while it's being recorded.
- Damage is found by checksums each time a file is read. There's one exception: if a board's last run
  crashed, damage to what that run saved last can look like a write that the crash cut short. Those
  captures are then missing from the board, which can't pass until they're sent again.

## Speed
A board of 100,000 nets and 128 vectors took under 0.2 s to record or diagnose, and diagnosing 2,000
boards of 2,000 nets took 2 s. Nets that read alike are tried in pairs, so the worst case is a dead
board that reads all zeros: 0.5 s for 16,000 nets, and 15 s for 100,000.

## Layout
src/decode has the netlist and the diagnosis, and can't touch a file. src/storage has the store's
files: `netlist`, and a write-ahead log in `boards/NAME` for each board. src/command has the
subcommands and their text.
