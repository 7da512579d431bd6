// The file receipts/NAME says which captures a board is known to have. A log that has been emptied,
// has lost its end or has been replaced by another can look sound, so this is kept apart from it.
import bytes { Bytes }
import crc
import file_trees
import io
import ./checksums
import ./stores { Store }

const uncut_name_size = 200  // An unfinished save's name has at least this much of its file's.

data SavedReceipt {
  captures: Size,         // in all of its tests
  checksum: u32? = none,  // of the log's records that hold them. Older receipts don't have this.
}

SavedReceipt is Bytes { is_saved = true }

// A receipt is shown the log's records in order, by `follow`.
internal type Receipt {
  path: Path,
  saved: SavedReceipt,
  is_durable: Bool = false,        // whether this run has saved or synced the file
  checksum: u32 = 0,               // of the records so far
  internal readonly is_met: Bool,  // whether they begin with the ones that it was saved for
}

internal fn folder(store: Store) -> Path { "{store.folder}/receipts" }

// Returns none if the receipt is damaged. A missing one is for no captures.
internal fn read(store: Store, name: Str) -> Receipt? {
  path: Path = "{folder(store)}/{name}"
  contents = read_file(path)
    else return Receipt { path, saved: SavedReceipt { captures: 0 }, is_met: true }

  saved = try bytes.try_decode<SavedReceipt>(try checksums.strip(contents))
  Receipt { path, saved, is_met: false }
}

fn read_file(path: Path) -> List<u8>? {
  io.read(path) catch io.Error { reason: :missing, .. } { none }
}

// `captures` is how many the board has with this record's. A record that only has a conflict, or
// starts a test, leaves that as it was, so it's the checksum that shows when one is lost.
internal fn Receipt.follow(edit self, record: [u8], captures: Size) {
  @checksum = crc.crc32(@checksum, record)
  if captures == @saved.captures and (@saved.checksum is none or @saved.checksum == @checksum) {
    @is_met = true
  }
}

// Saves the receipt for the records so far. They have to be durable already, or a power loss would
// leave the board looking damaged.
internal fn Receipt.note(edit self, captures: Size) {
  // The file has these captures by the time that this returns.
  claim if succeeds and captures > 0 {
    @saved.captures == captures and @saved.checksum == @checksum
  }

  claim @saved == old @saved or io.save returned _
  claim if succeeds and captures > 0 { @is_durable }
  claim if @is_durable and not old @is_durable { io.save returned _ or io.sync_parent returned _ }

  if captures == 0 { return }

  latest = SavedReceipt { captures, checksum: @checksum }
  contents = checksums.add(bytes.encode(latest))

  // A run can last as long as its station does, so the file may have changed since it was read.
  if latest != @saved or read_file(@path) != contents {
    io.save(@path, contents)
    @saved = latest
  } else if not @is_durable {
    // The run that saved it may have stopped before its name was durable.
    io.sync_parent(@path)
  }

  @is_durable = true
}

internal fn file_names(store: Store) -> List<Text> {
  io.list_names(folder(store)) catch io.Error { reason: :missing, .. } { [] }
}

// Returns none unless there's a sound receipt by this name.
internal fn read_if_sound(store: Store, name: Str) -> Receipt? {
  if io.stat("{folder(store)}/{name}")?.kind != :file { return none }
  receipt = try read(store, name)

  // It's met already only if the file has just gone.
  if receipt.is_met { none } else { receipt }
}

// `io.save` first writes a board's receipt to .BOARD.HEX.saving~, and cuts a long BOARD short.
internal fn is_named_as_save_of(file_name: Str, board: Str) -> Bool {
  stem = file_name.cut_last('.').0.cut_last('.').0
  file_trees.is_unfinished(file_name)
    and stem.first_bytes(uncut_name_size) == ".{board}".first_bytes(uncut_name_size)
}
