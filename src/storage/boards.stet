// Which boards a store has. Other programs leave dot files in receipts/, and so does a save that's
// cut short, so not every name there is a board's.
pub module

import file_trees
import io
import decode/histories { History }
import ./capture_logs
import ./receipts
import ./records { Replay }
import ./stores { Store }

const uncut_name_size = 200  // An unfinished save's name has at least this much of its file's.

// Returns the boards' names in order. A name that can't be checked is listed too, so that reading
// it reports the failure for that board alone.
pub fn names(store: Store) -> List<Text> {
  names_on_disk(store).filter(name => can_have_name(store, name) catch _ { true })
}

// Returns the board's tests, or none if no board by this name has had a capture.
pub fn read(store: Store, name: Str) -> History? {
  history = capture_logs.history_of(try replay(store, name))
  if history.captured_count() == 0 { none } else { history }
}

// Returns none if the name can't be a board's.
internal fn replay(store: Store, name: Str) -> Replay? {
  if can_have_name(store, name) { capture_logs.read(store, name) } else { none }
}

// A dot name is a board's only if it already has a folder, or a sound receipt of its own. Earlier
// releases would start a board of any name.
internal fn can_have_name(store: Store, name: Str) -> Bool {
  not name.starts_with(".")
    or is_folder(capture_logs.folder_of(store, name))
    or has_own_receipt(store, name)
}

// A sound receipt isn't the name's own if it's what a crash left of saving another board's.
fn has_own_receipt(store: Store, name: Str) -> Bool {
  if io.stat(receipts.path_of(store, name))?.kind != :file { return false }
  receipt = receipts.read(store, name)
  if receipt is :missing | :damaged { return false }

  not names_on_disk(store).any(other => {
    is_named_as_save_of(name, other) and capture_logs.has_records_of(receipt, store, other)
  })
}

// `io.save` first writes a board's receipt to .NAME.HEX.saving~, and cuts a long NAME short.
fn is_named_as_save_of(file_name: Str, board_name: Str) -> Bool {
  stem = file_name.cut_last('.').0.cut_last('.').0
  file_trees.is_unfinished(file_name)
    and stem.first_bytes(uncut_name_size) == ".{board_name}".first_bytes(uncut_name_size)
}

// Returns, in order, the names in receipts/ and those in boards/ that may be folders.
fn names_on_disk(store: Store) -> List<Text> {
  folders = names_in(capture_logs.boards_folder(store))
    .filter(name => is_folder(capture_logs.folder_of(store, name)) catch _ { true })
  var found = (folders + names_in(receipts.folder(store))).sorted()
  found.dedup()
  found
}

fn names_in(folder: Path) -> List<Text> {
  io.list_names(folder) catch io.Error { reason: :missing, .. } { [] }
}

fn is_folder(path: Path) -> Bool { io.stat(path)?.kind == :folder }
