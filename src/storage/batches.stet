// How captures become a log's records, and how the records become a board again. Nothing here
// touches a file.
import bytes { Bytes }
import u128 { U128 }
import decode/boards { Board, CaptureRefusal, has_room_for, holds }
import decode/netlists { NetPattern, Netlist }
import ./stores { Fingerprint, Store }

// A record of the log, which holds the captures that shared one sync.
data Batch {
  captures: List<NetPattern>,
  netlist: Fingerprint? = none,  // The first release didn't save this.
}

Batch is Bytes { is_saved = true }

// `after` has the captures of `before` and those of the entries, and no others.
spec fn adds_up(before: [U128?], entries: [NetPattern], after: [U128?], netlist: Netlist) -> Bool {
  before.size == netlist.nets.size
    and after.size == netlist.nets.size
    and (every entry in entries { holds(after, entry, netlist) })
    and every at, net in netlist.nets {
      after[at] == before[at]
        or before[at] is none and any entry in entries { entry.net == net.name }
    }
}

internal data Accepted {
  count: Size,  // how many entries came before the first that was refused
  refusal: CaptureRefusal?,
  record: List<u8>?,  // what to add to the log, or none if nothing was new
}

// Adds entries to the board until one is refused.
internal fn accept(edit board: Board, store: Store, entries: [NetPattern]) -> Accepted {
  require board.captures.size == store.netlist.nets.size
  claim result.count <= entries.size and (result.refusal is none) == (result.count == entries.size)
  claim if entries.get(result.count) is some(refused) {
    not has_room_for(board.captures, refused, store.netlist)
  }

  claim adds_up(old board.captures, entries[..result.count], board.captures, store.netlist)
  claim match result.record {
    none => board.captures == old board.captures
    some(record) => any batch: Batch {
      bytes.spells(record, batch)
        and batch.netlist == store.fingerprint
        and adds_up(old board.captures, batch.captures, board.captures, store.netlist)
    }
  }

  var fresh = List<NetPattern>(), count: Size = 0, refusal: CaptureRefusal? = none
  for entry in entries {
    invariant adds_up(old board.captures, fresh, board.captures, store.netlist)

    is_new = board.add(store.netlist, entry) catch e {
      refusal = e
      break
    }

    if is_new { fresh.push(entry) }
    count += 1
  }

  if fresh.is_empty() { return Accepted { count, refusal, record: none } }
  batch = Batch { captures: fresh, netlist: store.fingerprint }
  Accepted { count, refusal, record: bytes.encode(batch) }
}

// What a log's records have added up to so far.
internal type Replay {
  internal readonly board: Board,
  internal readonly has_this_netlist: Bool = false,
  internal readonly has_other_netlist: Bool = false,
}

internal fn Replay.new(store: Store) -> Replay { Replay { board: Board.new(store.netlist) } }

// Returns false if the record isn't one that `accept` could have made.
internal fn Replay.add(edit self, store: Store, record: [u8]) -> Bool {
  require @board.captures.size == store.netlist.nets.size
  claim @board.captures.size == store.netlist.nets.size

  // A record that isn't for another netlist, and fits the board, adds just its captures.
  claim every batch: Batch, after: List<U128?> {
    if bytes.spells(record, batch)
        and (batch.netlist is none or batch.netlist == store.fingerprint)
        and adds_up(old @board.captures, batch.captures, after, store.netlist) {
      result and @board.captures == after and @has_other_netlist == old @has_other_netlist
    }
  }

  // One that's for another netlist adds none, and that's never forgotten.
  claim every batch: Batch {
    if bytes.spells(record, batch) and batch.netlist is some(other) and other != store.fingerprint {
      @has_other_netlist and @board.captures == old @board.captures
    }
  }

  claim if old @has_other_netlist { @has_other_netlist }

  // No record or capture is passed over without a word.
  claim if result and not @has_other_netlist {
    bytes.try_decode<Batch>(record) is some(batch)
      and adds_up(old @board.captures, batch.captures, @board.captures, store.netlist)
  }

  batch = bytes.try_decode<Batch>(record) else return false
  if batch.netlist is some(fingerprint) and fingerprint != store.fingerprint {
    @has_other_netlist = true
    return true
  }

  if batch.netlist is not none { @has_this_netlist = true }
  add_all(edit @board, store.netlist, batch.captures)
}

fn add_all(edit board: Board, netlist: Netlist, entries: [NetPattern]) -> Bool {
  require board.captures.size == netlist.nets.size
  claim board.captures.size == netlist.nets.size
  claim if result {
    adds_up(old board.captures, entries, board.captures, netlist)
  }

  claim every after: List<U128?> {
    if adds_up(old board.captures, entries, after, netlist) { result and board.captures == after }
  }

  for at, entry in entries {
    invariant adds_up(old board.captures, entries[..at], board.captures, netlist)

    _ = board.add(netlist, entry) catch _ { return false }
  }

  true
}

// Whatever is sent, in whatever batches, the records replay to the board that was recorded. A crash
// keeps the records of some first batches, and the next run goes on from their replay, so this
// covers those too. It's only here to be proved.
pub fn replays_as_recorded(store: Store, sent: [List<NetPattern>]) -> Bool {
  claim result

  var recorded = Board.new(store.netlist), replay = Replay.new(store)
  for entries in sent {
    invariant replay.board.captures == recorded.captures and not replay.has_other_netlist

    accepted = accept(edit recorded, store, entries)
    if accepted.record is some(record) and not replay.add(store, record) { return false }
  }

  replay.board == recorded and not replay.has_other_netlist
}
