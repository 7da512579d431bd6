// Adds captures and retests to a board's log, and confirms each only once it's durable.
pub module

import tasks
import decode/netlists { NetPattern }
import server/wal
import ./boards
import ./capture_logs { LogError, OpenBoard }
import ./receipts { ReceiptFile }
import ./records
import ./stores { Store }

// Only `record_batch` and `record_start` add to a log, and only the first tells the station, so its
// claims cover every capture. They can't see a direct call of `confirm`, so leave that to
// `tell_station`.
claim never uses wal.write except [record_batch, record_start]
claim never uses tell_station except [record_batch]
claim never uses wal.allow_losing_recent_writes

// Adds captures to a board's latest test until `next_batch` returns none. `confirm` is given each
// capture once it's durable. If one is refused, those before it are still saved and confirmed, and
// if it conflicts it's saved with them. A run that succeeds leaves a full receipt for any board
// that has captures.
pub fn record<E>(
  store: Store,
  name: Str,
  next_batch: fn() -> List<NetPattern>? fails E,
  confirm: fn([NetPattern]) fails E,
) {
  // The log is the only copy of the captures, so no checkpoint may take the place of its records.
  claim before wal.run_writer(_, _) { wal.Writer.disable_checkpoints called }
  claim if succeeds { record_all returned _ }

  if not boards.can_have_name(store, name) { fail LogError.dot_name }

  var (log, board) = capture_logs.open(store, name)
  with wal.Wal = edit log {
    tasks.cancel_when(() => record_all(edit board, store, next_batch, confirm), run_writer)
  }
}

// Starts the board's next test, unless its latest has no captures yet. Returns the latest test's
// number once its start is durable, or none if the board has never had a capture.
pub fn retest(store: Store, name: Str) -> Size? {
  claim before wal.run_writer(_, _) { wal.Writer.disable_checkpoints called }
  claim if succeeds and result is some(number) {
    last record_start returned started and started == number
  }

  // Opening a log can create or repair it, so a board that's to be refused is only read.
  claim before capture_logs.open(_, _) {
    last boards.read returned some(found) and found.captured_count() > 0
  }

  if boards.read(store, name) is none { return none }

  var (log, board) = capture_logs.open(store, name)
  with wal.Wal = edit log {
    tasks.cancel_when(() => record_start(edit board, store), run_writer)
  }
}

// Canceling this closes the log and notes its length, so that a lost end is noticed.
fn run_writer() { wal.run_writer(_ => false, _ => false) }

// If no test needs starting, the latest is still made durable, since a crash may have cut its start
// short.
fn record_start(edit board: OpenBoard, store: Store) -> Size {
  // The log gets the test's record once, and nothing else.
  claim wal.write.calls.size <= 1
  claim before wal.write(record) { last records.start_test returned made and made == record }

  // That's durable before the receipt is saved, and both are before this returns.
  claim before ReceiptFile.note(_, _, _) {
    last records.start_test returned made and any save(record) returned _ { record == made }
  }

  claim if succeeds {
    ReceiptFile.note returned _ and result == board.history.latest_number()
  }

  made = records.start_test(edit board.history, store)
  save_with_receipt(edit board, made)
  board.history.latest_number()
}

fn record_all<E>(
  edit board: OpenBoard,
  store: Store,
  next_batch: fn() -> List<NetPattern>? fails E,
  confirm: fn([NetPattern]) fails E,
) {
  // Whatever was sent, a run that succeeds has noted all of the board's captures in its receipt.
  claim if succeeds {
    last ReceiptFile.note(captures: noted) returned _ and noted == board.history.captured_count()
  }

  claim before ReceiptFile.note(_, _, _) { last wal.wait_synced returned true }

  while next_batch() is some(batch) { record_batch(edit board, store, batch, confirm) }

  // The receipt may be missing or out of date, and there may have been no batch to renew it.
  wait_until_durable()
  note_receipt(edit board)
}

fn record_batch<E>(
  edit board: OpenBoard,
  store: Store,
  batch: [NetPattern],
  confirm: fn([NetPattern]) fails E,
) {
  // The log gets the batch's record once, and nothing else.
  claim wal.write.calls.size <= 1
  claim before wal.write(record) {
    last records.accept returned accepted and accepted.record == record
  }

  // The station is told of just the captures that were accepted, and only once they're durable.
  claim before tell_station(confirmed, _) {
    last records.accept(entries: entries) returned accepted
      and entries == batch
      and confirmed == batch[..accepted.count]
      and any save(record) returned _ { record == accepted.record }
  }

  // The receipt counts them in between, so that it's never ahead of the log or behind the station.
  claim before ReceiptFile.note(_, _, _) { save returned _ }
  claim before tell_station(_, _) { ReceiptFile.note returned _ }
  claim if succeeds {
    any tell_station(confirmed, _) returned _ { confirmed == batch }
  }

  // A refusal waits for all of that too, so a conflict is durable before the station hears of it.
  claim if fails LogError.refused(_, _) { tell_station called }

  accepted = records.accept(edit board.history.latest, store, batch)
  save_with_receipt(edit board, accepted.record)
  tell_station(batch[..accepted.count], confirm)
  if accepted.refusal is some(refusal) { fail LogError.refused(batch[accepted.count].net, refusal) }
}

// Claims can't name a callback, so they name this.
fn tell_station<E>(confirmed: [NetPattern], confirm: fn([NetPattern]) fails E) {
  confirm(confirmed)
}

// The board's history already has what the record adds.
fn save_with_receipt(edit board: OpenBoard, record: List<u8>?) {
  save(record)
  if record is some(contents) {
    board.log_checksum = receipts.checksum_with(board.log_checksum, contents)
  }

  note_receipt(edit board)
}

fn note_receipt(edit board: OpenBoard) {
  claim before ReceiptFile.note(_, _, noted) { noted == old board.log_checksum }

  board.receipt_file.note(board.history.captured_count(), board.log_checksum)
}

// Waits even if there's nothing new, since what was replayed after a crash may not be durable yet.
fn save(record: List<u8>?) {
  claim if succeeds { last wal.wait_synced returned true }

  // The wait is for the log's latest record, after this one has been written.
  claim before wal.wait_synced(number) { last wal.last_seq returned latest and number == latest }
  claim before wal.last_seq() {
    record is none or any wal.write(written) returned _ { record == written }
  }

  if record is some(contents) { _ = wal.write(contents) }
  wait_until_durable()
}

fn wait_until_durable() {
  if not wal.wait_synced(wal.last_seq()) { fail LogError.not_saved }
}
