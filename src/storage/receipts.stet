// The file receipts/NAME says how many captures a board is known to have. A log that has been
// emptied or has lost its end can look like one that was never that long, so this is kept apart
// from it.
import bytes { Bytes }
import file_trees
import io
import ./checksums
import ./stores { Store }

data SavedReceipt { captures: Size }

SavedReceipt is Bytes { is_saved = true }

internal type Receipt { path: Path, saved: Size }

internal fn folder(store: Store) -> Path { "{store.folder}/receipts" }

// Returns none if the receipt is damaged. A missing one is for no captures.
internal fn read(store: Store, name: Str) -> Receipt? {
  path: Path = "{folder(store)}/{name}"
  contents = io.read(path) catch io.Error { reason: :missing, .. } {
    return Receipt { path, saved: 0 }
  }

  receipt = try bytes.try_decode<SavedReceipt>(try checksums.strip(contents))
  Receipt { path, saved: receipt.captures }
}

internal fn Receipt.is_met_by(self, captures: Size) -> Bool { captures >= @saved }

// The captures have to be durable already, or a power loss would leave the board looking damaged.
internal fn Receipt.note(edit self, captures: Size) {
  // The file counts these captures by the time that this returns.
  claim if succeeds { @saved >= captures }
  claim @saved == old @saved or io.save returned _

  if captures > @saved {
    io.save(@path, checksums.add(bytes.encode(SavedReceipt { captures })))
    @saved = captures
  }
}

internal fn board_names(store: Store) -> List<Text> {
  names = io.list_names(folder(store)) catch io.Error { reason: :missing, .. } { return [] }
  names.filter(name => not file_trees.is_unfinished(name))
}
