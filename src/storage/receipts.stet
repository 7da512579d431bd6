// The file receipts/NAME says which captures a board is known to have. A log that has been emptied,
// has lost its end or has been replaced by another can look sound, so this is kept apart from it.
import bytes { Bytes }
import crc
import io
import ./checksums
import ./stores { Store }

// What a board's receipt says. `captures` counts those of all of its tests.
internal type Receipt =
  | missing
  | damaged
  | old(captures: Size)  // from the second release
  | full(captures: Size, log_checksum: u32)

// The file is this, followed by a checksum of its own.
data SavedReceipt {
  captures: Size,
  checksum: u32? = none,  // of the log's records. An old receipt doesn't have this.
}

SavedReceipt is Bytes { is_saved = true }

internal fn folder(store: Store) -> Path { "{store.folder}/receipts" }

internal fn path_of(store: Store, name: Str) -> Path { "{folder(store)}/{name}" }

internal fn read(store: Store, name: Str) -> Receipt {
  contents = read_file(path_of(store, name)) else return :missing
  body = checksums.strip(contents) else return :damaged
  saved = bytes.try_decode<SavedReceipt>(body) else return :damaged
  match saved.checksum {
    none => :old(saved.captures)
    some(log_checksum) => :full(saved.captures, log_checksum)
  }
}

fn read_file(path: Path) -> List<u8>? {
  io.read(path) catch io.Error { reason: :missing, .. } { none }
}

// Returns a log's checksum once it has one more record. That of an empty log is 0.
internal fn checksum_with(log_checksum: u32, record: [u8]) -> u32 {
  crc.crc32(log_checksum, record)
}

// Follows a log's records in order, to see whether they begin with those that a receipt was saved
// for. A crash can leave more after them.
internal type LogCheck {
  receipt: Receipt,
  internal readonly checksum_so_far: u32 = 0,
  internal readonly has_matched: Bool,
}

// Any log will do for a missing receipt.
internal fn LogCheck.new(receipt: Receipt) -> LogCheck {
  LogCheck { receipt, has_matched: receipt is :missing }
}

// `captures` is how many the board has with this record's. A record that only has a conflict, or
// starts a test, leaves that as it was, so it's the checksum that shows when one is lost.
internal fn LogCheck.follow(edit self, record: [u8], captures: Size) {
  @checksum_so_far = checksum_with(@checksum_so_far, record)
  if @receipt == :full(captures, @checksum_so_far) or @receipt == :old(captures) {
    @has_matched = true
  }
}

// A board's receipt, as the run that's adding to its log keeps it.
internal type ReceiptFile {
  path: Path,
  saved: Receipt,
  is_durable: Bool = false,  // whether this run has saved or synced the file
}

internal fn ReceiptFile.new(store: Store, name: Str, saved: Receipt) -> ReceiptFile {
  ReceiptFile { path: path_of(store, name), saved }
}

// Saves a full receipt for the log's records. They have to be durable already, or a power loss
// would leave the board looking damaged.
internal fn ReceiptFile.note(edit self, captures: Size, log_checksum: u32) {
  // The file has these captures by the time that this returns.
  claim if succeeds and captures > 0 { @saved == :full(captures, log_checksum) }
  claim @saved == old @saved or io.save returned _
  claim if succeeds and captures > 0 { @is_durable }
  claim if @is_durable and not old @is_durable { io.save returned _ or io.sync_parent returned _ }

  if captures == 0 { return }

  latest = Receipt.full(captures, log_checksum)
  contents = checksums.add(bytes.encode(SavedReceipt { captures, checksum: log_checksum }))

  // A run can last as long as its station does, so the file may have changed since it was read.
  if latest != @saved or read_file(@path) != contents {
    io.save(@path, contents)
    @saved = latest
  } else if not @is_durable {
    // The run that saved it may have stopped before its name was durable.
    io.sync_parent(@path)
  }

  @is_durable = true
}
