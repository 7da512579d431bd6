// Each board's tests are in a write-ahead log of its own, in the folder boards/NAME. So the cost of
// recording a board doesn't grow with the store, and damage to one log spares the other boards.
pub module

import backoff
import error
import io
import decode/board_tests { CaptureRefusal }
import decode/histories { History }
import server/wal
import ./receipts { LogCheck, Receipt, ReceiptFile }
import ./records { Replay }
import ./stores { Store }

pub type LogError =
  | refused(net: Text, CaptureRefusal)
  | dot_name
  | damaged
  | other_netlist
  | busy
  | not_saved

// A board whose log this run has open.
internal data OpenBoard { history: History, log_checksum: u32, receipt_file: ReceiptFile }

// A log is unstarted if there's none, or if its first run was cut short before it had any contents.
type LogState = unstarted | started | damaged

const log_name = "captures"
const log_halves: List<Text> = ["captures.0", "captures.1"]
const closing_note = "captures.end"

internal fn boards_folder(store: Store) -> Path { "{store.folder}/boards" }

internal fn folder_of(store: Store, name: Str) -> Path { "{boards_folder(store)}/{name}" }

// The log keeps other runs out until it's closed.
internal fn open(store: Store, name: Str) -> (wal.Writer, OpenBoard) {
  // The second call also syncs the store's folder, so that no capture can outlast the netlist.
  io.make_folders(receipts.folder(store), durable: false)
  io.make_folders(boards_folder(store))

  // This comes first, since opening a log that was emptied would start a new one in its place.
  folder = folder_of(store, name)
  receipt = receipts.read(store, name)
  if state_of(folder, receipt) is :damaged { fail LogError.damaged }

  var replay = Replay.new(store), check = LogCheck.new(receipt)
  var log = wal.open(
    folder,
    log_name,
    saved => follow(edit replay, edit check, store, saved),
  ) catch e {
    fail_to_open(e)
  }

  check_receipt(check, replay)
  board = OpenBoard {
    history: history_of(replay),
    log_checksum: check.checksum_so_far,
    receipt_file: ReceiptFile.new(store, name, receipt),
  }

  log.disable_checkpoints()
  (log, board)
}

// If the board was never recorded, this is a replay of no records.
internal fn read(store: Store, name: Str) -> Replay {
  // The receipt is read first, so that a recorder can't put it ahead of the log that's read.
  read_against(receipts.read(store, name), store, name)
}

// Returns whether this board's log has the records that a receipt was saved for.
internal fn has_records_of(receipt: Receipt, store: Store, name: Str) -> Bool {
  _ = read_against(receipt, store, name) catch LogError.damaged { return false }
  true
}

fn read_against(receipt: Receipt, store: Store, name: Str) -> Replay {
  folder = folder_of(store, name)
  match state_of(folder, receipt) {
    :unstarted => return Replay.new(store)
    :damaged => fail LogError.damaged
    :started => {}
  }

  // A read is busy if a recorder changed the log under it, as one does when it starts.
  (replay, check) = backoff.retry(
    () => read_once(folder, store, receipt),
    should_retry: e => e.cause is :busy,
    max_attempts: 10,
    first_delay: 10ms,
  ) catch e {
    fail_to_open(e)
  }

  check_receipt(check, replay)

  // A recorder may have written captures and not yet synced them. Nothing may be reported that a
  // power loss could take back.
  io.sync_tree(folder)
  replay
}

fn read_once(folder: Path, store: Store, receipt: Receipt) -> (Replay, LogCheck) {
  var replay = Replay.new(store), check = LogCheck.new(receipt)
  wal.read(folder, log_name, saved => follow(edit replay, edit check, store, saved))
  (replay, check)
}

// Takes the log's next record, and returns false if it can't be replayed.
fn follow(edit replay: Replay, edit check: LogCheck, store: Store, record: [u8]) -> Bool {
  if not replay.add(store, record) { return false }
  check.follow(record, replay.history.captured_count())
  true
}

// Goes by the receipt and by which files the log has, and reads no record.
fn state_of(folder: Path, receipt: Receipt) -> LogState {
  if receipt is :damaged { return :damaged }

  files = io.list(folder) catch io.Error { reason: :missing, .. } { [] }
  if files.any(file => log_halves.has(file.name) and file.stat.size > 0) {
    // Both are made before either is written, though that may have been since they were listed.
    return if log_halves.all(half => io.exists("{folder}/{half}")) { :started } else { :damaged }
  }

  // A receipt shows that the log once had contents. A board from the first release has none, but
  // has the note if its log was closed.
  has_note = files.any(file => file.name == closing_note)
  if has_note or receipt is not :missing { :damaged } else { :unstarted }
}

// Another netlist's captures aren't counted, so such a log can't be checked.
fn check_receipt(check: LogCheck, replay: Replay) {
  if not replay.has_other_netlist and not check.has_matched { fail LogError.damaged }
}

internal fn history_of(take replay: Replay) -> History {
  claim fails == replay.has_other_netlist
  claim if succeeds { result == replay.history }

  if replay.has_other_netlist { fail LogError.other_netlist }
  replay.history
}

fn fail_to_open(e: error.Error) -> never {
  match e.cause {
    :damaged | :missing => fail LogError.damaged
    :busy => fail LogError.busy
    else => fail e
  }
}
