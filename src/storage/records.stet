// How captures and retests become a log's records, and how the records become a board's tests
// again. Nothing here touches a file.
import bytes { Bytes }
import u128 { U128 }
import decode/board_tests {
  BoardTest, CaptureRefusal, conflicts_with, has_room_for, holds, with_conflict,
}
import decode/histories { History, is_retest_of }
import decode/netlists { NetPattern, Netlist }
import ./stores { Fingerprint, Store }

// What a record's bytes spell. It holds the captures that shared one sync, or else starts a test.
data SavedRecord {
  captures: List<NetPattern>,
  netlist: Fingerprint? = none,  // The first release didn't save this.
  // a reading that came after them, and differed from its net's first
  conflict: NetPattern? = none,
  starts_test: Bool = false,  // The records after this one belong to the next test.
}

SavedRecord is Bytes { is_saved = true }

// `after` has the captures of `before` and those of the entries, and no others.
spec fn adds_up(before: [U128?], entries: [NetPattern], after: [U128?], netlist: Netlist) -> Bool {
  before.size == netlist.nets.size
    and after.size == netlist.nets.size
    and (every entry in entries { holds(after, entry, netlist) })
    and every at, net in netlist.nets {
      after[at] == before[at]
        or before[at] is none and any entry in entries { entry.net == net.name }
    }
}

// The record takes a test from the captures `before` to those `after`.
spec fn leads_to(before: [U128?], saved: SavedRecord, after: [U128?], netlist: Netlist) -> Bool {
  not saved.starts_test
    and adds_up(before, saved.captures, after, netlist)
    and if saved.conflict is some(reading) { conflicts_with(after, reading, netlist) }
}

spec fn is_bare_start(saved: SavedRecord) -> Bool {
  saved.starts_test and saved.captures.is_empty() and saved.conflict is none
}

internal data Accepted {
  count: Size,  // how many entries came before the first that was refused
  refusal: CaptureRefusal?,
  record: List<u8>?,  // what to add to the log, or none if nothing was new
}

// Adds entries to the test until one is refused. If that one conflicts, it's in the record too.
internal fn accept(edit test: BoardTest, store: Store, entries: [NetPattern]) -> Accepted {
  require test.captures.size == store.netlist.nets.size
  claim result.count <= entries.size and (result.refusal is none) == (result.count == entries.size)
  claim if entries.get(result.count) is some(refused) {
    not has_room_for(test.captures, refused, store.netlist)
      and (result.refusal is some(:conflict(_)))
        == conflicts_with(test.captures, refused, store.netlist)
  }

  claim adds_up(old test.captures, entries[..result.count], test.captures, store.netlist)
  claim test.conflicts == with_conflict(
    old test.conflicts,
    if result.refusal is some(:conflict(_)) { entries[result.count] } else { none },
  )

  claim match result.record {
    none => test.captures == old test.captures and test.conflicts == old test.conflicts
    some(record) => any saved: SavedRecord {
      bytes.spells(record, saved)
        and saved.netlist == store.fingerprint
        and leads_to(old test.captures, saved, test.captures, store.netlist)
        and test.conflicts == with_conflict(old test.conflicts, saved.conflict)
    }
  }

  known_conflicts = test.conflicts.size
  var fresh = List<NetPattern>(), count: Size = 0, refusal: CaptureRefusal? = none
  for entry in entries {
    invariant adds_up(old test.captures, fresh, test.captures, store.netlist)

    is_new = test.add(store.netlist, entry) catch e {
      refusal = e
      break
    }

    if is_new { fresh.push(entry) }
    count += 1
  }

  conflict: NetPattern? = test.conflicts.get(known_conflicts)
  if fresh.is_empty() and conflict is none { return Accepted { count, refusal, record: none } }
  saved = SavedRecord { captures: fresh, netlist: store.fingerprint, conflict }
  Accepted { count, refusal, record: bytes.encode(saved) }
}

// Starts the board's next test, and returns what to add to the log. Returns none if the latest test
// has no captures yet, since that one will do.
internal fn start_test(edit history: History, store: Store) -> List<u8>? {
  claim (result is none) == (old history.latest.captured_count == 0)
  claim match result {
    none => history == old history
    some(record) => is_retest_of(old history, history, store.netlist) and any saved: SavedRecord {
      bytes.spells(record, saved) and saved.netlist == store.fingerprint and is_bare_start(saved)
    }
  }

  if not history.start_test(store.netlist) { return none }
  bytes.encode(SavedRecord { captures: [], netlist: store.fingerprint, starts_test: true })
}

// What a log's records have added up to so far.
internal type Replay {
  internal readonly history: History,
  internal readonly has_this_netlist: Bool = false,
  internal readonly has_other_netlist: Bool = false,
}

internal fn Replay.new(store: Store) -> Replay { Replay { history: History.new(store.netlist) } }

// Returns false if the record isn't one that `accept` or `start_test` could have made.
internal fn Replay.add(edit self, store: Store, record: [u8]) -> Bool {
  require @history.latest.captures.size == store.netlist.nets.size
  claim @history.latest.captures.size == store.netlist.nets.size

  // A record that isn't for another netlist, and fits the latest test, adds just its readings,
  // and adds them to that test.
  claim every saved: SavedRecord, after: List<U128?> {
    if bytes.spells(record, saved)
        and (saved.netlist is none or saved.netlist == store.fingerprint)
        and leads_to(old @history.latest.captures, saved, after, store.netlist) {
      result
        and @history.earlier == old @history.earlier
        and @history.latest.captures == after
        and @history.latest.conflicts
          == with_conflict(old @history.latest.conflicts, saved.conflict)
        and @has_other_netlist == old @has_other_netlist
    }
  }

  // One that starts a test does just that, if the latest has captures.
  claim every saved: SavedRecord {
    if bytes.spells(record, saved)
        and saved.netlist == store.fingerprint
        and is_bare_start(saved)
        and old @history.latest.captured_count > 0 {
      result
        and is_retest_of(old @history, @history, store.netlist)
        and @has_other_netlist == old @has_other_netlist
    }
  }

  // One that's for another netlist adds none, and that's never forgotten.
  claim every saved: SavedRecord {
    if bytes.spells(record, saved) and saved.netlist is some(other) and other != store.fingerprint {
      @has_other_netlist and @history == old @history
    }
  }

  claim if old @has_other_netlist { @has_other_netlist }

  // No record or reading is passed over without a word, and none changes an earlier test.
  claim if result and not @has_other_netlist {
    bytes.try_decode<SavedRecord>(record) is some(saved)
      and if saved.starts_test {
        is_bare_start(saved) and is_retest_of(old @history, @history, store.netlist)
      } else {
        @history.earlier == old @history.earlier
          and leads_to(old @history.latest.captures, saved, @history.latest.captures, store.netlist)
          and @history.latest.conflicts
            == with_conflict(old @history.latest.conflicts, saved.conflict)
      }
  }

  saved = bytes.try_decode<SavedRecord>(record) else return false
  if saved.netlist is some(fingerprint) and fingerprint != store.fingerprint {
    @has_other_netlist = true
    return true
  }

  if saved.netlist is not none { @has_this_netlist = true }
  if saved.starts_test {
    return saved.captures.is_empty()
      and saved.conflict is none
      and @history.start_test(store.netlist)
  }

  if not add_all(edit @history.latest, store.netlist, saved.captures) { return false }

  // The test keeps the conflict by refusing it, as it did when it was recorded.
  reading = saved.conflict else return true
  _ = @history.latest.add(store.netlist, reading) catch e { return e is :conflict(_) }
  false
}

fn add_all(edit test: BoardTest, netlist: Netlist, entries: [NetPattern]) -> Bool {
  require test.captures.size == netlist.nets.size
  claim test.captures.size == netlist.nets.size
  claim if result {
    adds_up(old test.captures, entries, test.captures, netlist)
      and test.conflicts == old test.conflicts
  }

  claim every after: List<U128?> {
    if adds_up(old test.captures, entries, after, netlist) { result and test.captures == after }
  }

  for at, entry in entries {
    invariant adds_up(old test.captures, entries[..at], test.captures, netlist)

    _ = test.add(netlist, entry) catch _ { return false }
  }

  true
}

pub type Sent = captures(List<NetPattern>) | retest

// Whatever is sent, in whatever batches and with whatever retests between them, the records replay
// to the tests that were recorded. A crash keeps some first records, and the next run goes on from
// their replay, so this covers those too. It's only here to be proved.
pub fn replays_as_recorded(store: Store, sent: [Sent]) -> Bool {
  claim result

  var recorded = History.new(store.netlist), replay = Replay.new(store)
  for step in sent {
    invariant replay.history == recorded and not replay.has_other_netlist

    made = match step {
      :captures(entries) => accept(edit recorded.latest, store, entries).record
      :retest => start_test(edit recorded, store)
    }

    if made is some(record) and not replay.add(store, record) { return false }
  }

  replay.history == recorded and not replay.has_other_netlist
}
