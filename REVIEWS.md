# Reviews

## 2027-01-07, at 597ceb0
One bug, which affects only boards that the second release recorded. None was found in `--net`, or in
a store that this release made.

### Bug: a second-release board can be replaced or cut short without a report
The second release (6f4fe43) saved receipts with a count and no checksum. The fourth line below puts
in the very bytes that it saves for this board. Recording with a build of that release gives the same
result.

```sh
printf 'CLK 0110\nD1 1100\n' | faultlog load s
printf 'CLK 0110\nD1 1100\n' | faultlog record s GOOD
printf 'CLK 0110\nD1 1111\n' | faultlog record s BAD
printf '\201\106\046\002\070\035\146\055' > s/receipts/BAD
cp s/boards/GOOD/* s/boards/BAD/
faultlog diagnose s BAD
```

- **Right answer:** BAD is reported as damaged, with exit code 2, as it is without the fourth line.
  README.md says that a log that's been cut short or replaced is reported, and so does rule 7 in
  NOTES.md. README.md excepts a board that has no receipt, or whose receipt was replaced too. This
  board has its own.
- **What it did:** printed `BAD: pass` and exited with 0, though D1 is open. `summary` counted a pass.
- **Cut short, too:** send that release's `record` the line `CLK 0110`, wait for `saved`, do the same
  with `D1 1111`, and kill it. Today's `diagnose` says `suspect: open D1`. Cut `captures.0` off at the
  last `D1`, and it says `BAD: incomplete, 1 of 2 nets captured`, with no word of the lost capture.

An old receipt may hold too little to catch these, but nothing warns the user of that.

### For the owner to decide
Each was seen. The first five are gaps that README.md or NOTES.md names.
1. **`--net` prints suspects that don't name the net.** On README.md's SN2, `--net D0` prints
   `short CLK RESET`, though the ticket keeps only those that name it (NOTES.md's open question). On a
   dead board with 50,000 of 100,000 nets captured, asking about one net printed 49 million lines.
2. **A dead board can stop `--net`, even for a short answer.** With 100,000 nets, one open and the
   rest reading zeros, three lines about the open took 15 s and 2.6 GB. Limited to 1.5 GB, it stopped
   with exit code 102, and didn't report the next board, on which that net had misread too.
3. **A bad board can pass if its receipt is lost or replaced along with its log.** It did when both
   were put back from before a retest, when both were copied from a good board, and when the receipt
   and `captures.end` were removed and the log was cut before a conflict.
4. **A first-release board is diagnosed against any netlist that fits.** With `A 0010` and `B 0011`
   copied in as the netlist, the sample in src/first_release lost its misread of A, with no warning.
5. **`summary` doesn't count a net that only conflicts.** If D1 reads its code and later all ones, the
   board fails, but isn't among those on which D1 misread. So an intermittent net can be missed.
6. **A short of three nets can be blamed on a good one.** With the codes A 1110, B 1101, C 1011 and
   D 1000, shorting A, B and C makes all four read 1000. The suspects are A-D, B-D and C-D, and nothing
   is unexplained. That follows the rules, but the report doesn't say that no one suspect is enough.
7. **A link in `boards/` is a second board.** After `ln -s B s/boards/latest`, `summary` counts B and
   its misreads twice, and `retest s latest` retests B.
8. **A board can't be read where it can't be synced.** With `fsync` made to fail with EINVAL or EROFS,
   as it may on a read-only archive, `diagnose` gives an error for every board. No real one was tried.
9. **A byte order mark after the first line becomes part of a net's name.** Joining two files that
   each begin with one loads without a word, and `record` then says `D1 isn't in the netlist`.

### Tried, with nothing found
- 400 generated stores of 1 to 128 vectors, with aliasing codes, partial tests, conflicts and retests.
  `record`, `retest`, `history`, `summary`, `diagnose` and `--net` for every net matched a separate model.
- 33 odd net names with `--net`, such as `--`, `--help`, `R\S\T\` and one of 5,000 bytes. Odd board
  names, options in any place, CRLF, a cut-off last line, and closed or full output.
- Piping `show` into `record` and `load`, a store inside a store, links, and stray files.
- Cutting, flipping and zeroing each used byte of a board's files and the netlist, after a clean run
  and after kills. Each of 5,175 cases gave an error or the same report.
- EIO, ENOSPC or a kill at the file calls of `record` and `retest`, in 2,151 runs. Nothing that was
  confirmed was lost. The power wasn't really cut.
- Three readers beside a recorder that was killed at random, over 400 boards. Three recorders starting
  one board at once. Moving, removing or replacing the store or a log during `record`.
- 2 million nets (6 s to record), 61 tests of 100,000 nets (1 s), and 20,000 boards (7 s).

## 2027-01-07, second review, at 14a40cd
One small bug. The code hasn't changed, so the bug and the questions above still stand.

### Bug: `record` with no captures succeeds, and doesn't make a removed receipt again
```sh
printf 'CLK 0110\nD1 1100\n' | faultlog load s
printf 'CLK 0110\nD1 1111\n' | faultlog record s BAD
rm s/receipts/BAD                    # as NOTES.md says to do with a damaged one
faultlog record s BAD < /dev/null
ls s/receipts
```

- **Right answer:** `BAD` is listed. NOTES.md says that once a receipt is removed, "the next `record`
  or `retest` makes it again". A finished board has nothing more to send, and a `retest` would make it
  incomplete, so this is a likely way to ask for one.
- **What it did:** `record` printed nothing and exited with 0, and `receipts/` stayed empty. Input
  that's only a comment does the same. So the board seems mended and is still unguarded: with a good
  board's log copied over its own, `diagnose` printed `BAD: pass`. With its folder removed instead,
  `diagnose` printed nothing and exited with 0.
- Sending any capture again does make the receipt, as in `faultlog show s BAD | faultlog record s BAD`.

### For the owner to decide
Each was seen. README.md or NOTES.md names the first three.
1. **A bad board can pass with its own receipt in place.** X and Y both read D1 as open, and Y was then
   retested and passed. With Y's log copied over X's, `diagnose` said `X: pass (test 2)`, since that
   log begins with X's records. Boards that read alike can have identical logs, so this needs no luck.
2. **`history` can call a net cleared in the test that it fails.** If D1 was open in test 1, and in
   test 2 reads its code and then all ones, `cleared: D1` follows `conflict: D1 later read 1111`.
3. **`Thumbs.db` in `receipts/` is a damaged board.** So is an editor's `A~`, and `summary` exits with 2.
4. **A refused `record` rewrites a damaged board's log.** Kill `record` after `saved`, change a byte
   in its last batch, and run it again. It says that the board is damaged, but first moves that batch
   of confirmed captures out of the log and into `captures.torn`. That was 35 KB on a large board. The
   board is still reported as damaged. A refused `retest` changes nothing.
5. **Lines that end in CR alone can be dropped without a word.** If the first is a comment, as in
   `printf '# again\rCLK 0110\rD1 1111\r'`, `record` takes it all for that comment, saves nothing and
   exits with 0. A board that had passed still passes. Without the comment, it's refused.
6. **A dead board is slow even with no suspects.** README.md's table goes by their number. With each
   code a count followed by its complement, and every net reading zeros, there were none, but
   `diagnose` took 16 s for 100,000 nets and 137 s for 300,000.
7. **Two real shorts can be called ambiguous.** With the codes A 1100, B 0011, C 1010 and D 0101, and
   all four reading 0000, it takes both A-B and C-D to explain the board. The report lists them as
   `ambiguous`, so a technician may mend one and stop.
8. **A copy of a store that's in use can hold a damaged board.** If a capture is saved between copying
   `boards/` and `receipts/`, none of that board's tests can be shown from the copy. README.md says
   nothing about backups.

### Tried, with nothing found
- Power cuts on the built program, emulated by pausing it at its writes and syncs, and dropping or
  mixing unsynced sectors and names. In 71,664 such states, over 3,000 runs of `load`, `record`,
  `retest` and kills, nothing confirmed was lost and no `history` was taken back. That takes a file's
  truncation to be atomic. Where a truncated spare file could keep its size and read as zeros, 2 of
  36,096 states called a sound board damaged. No real disk was tried.
- 19,620 interleavings of `diagnose` with `record` or `retest`, a file call at a time, on a new board,
  a closed one and a crashed one. Two readers beside a recorder on a board of 100,000 nets and 7 tests.
- 1,000 runs of 14 commands killed at random, moving up through builds of four earlier releases to
  this one, with board names of up to 255 bytes. Each earlier build refuses today's logs and spares them.
- `record` after 3,900 cuts and flipped bits in boards that had crashed up to three times, and after
  zeroing up to 1 MB of a large log. No damaged board became readable.
- Input from a FIFO, a socket, a terminal and a nonblocking pipe, a byte at a time, and after two
  minutes idle or stopped. Signals, closed standard streams, and low limits on files.
- 144,515 Unicode characters in net names, odd paths to the store, odd `--test` numbers, codes that
  differ only in their high bits, and a board with 2,000 tests.
