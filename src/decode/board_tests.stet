// One test of a board, with what has been captured in it so far.
pub module

import u128 { U128 }
import ./netlists { NetPattern, Netlist }
import ./patterns { Pattern, VectorCount }

// `captures` has what each net of the netlist first read, or none if it hasn't been captured yet.
// `conflicts` has the later readings that differed, in the order that they came.
pub type BoardTest {
  pub readonly captures: List<U128?>,
  pub readonly captured_count: Size = 0,
  pub readonly conflicts: List<NetPattern> = [],
}
  claim @captured_count == @captures.count(capture => capture is not none)

pub type CaptureRefusal =
  | unknown_net
  | wrong_length(expected: VectorCount)
  | conflict(saved: Pattern)

pub fn BoardTest.new(netlist: Netlist) -> BoardTest {
  claim result.captures.size == netlist.nets.size
  claim every capture in result.captures { capture is none }
  claim result.conflicts.is_empty()

  BoardTest { captures: netlist.nets.map(_ => none) }
}

// The entry has a bit for each vector, and names a net that has no other capture.
pub spec fn has_room_for(captures: [U128?], entry: NetPattern, netlist: Netlist) -> Bool {
  entry.pattern.vectors == netlist.vectors and any at, net in netlist.nets {
    net.name == entry.net
      and at < captures.size
      and (captures[at] is none or captures[at] == entry.pattern.bits)
  }
}

// The entry has a bit for each vector, and names a net that has another capture.
pub spec fn conflicts_with(captures: [U128?], entry: NetPattern, netlist: Netlist) -> Bool {
  entry.pattern.vectors == netlist.vectors and any at, net in netlist.nets {
    net.name == entry.net
      and at < captures.size
      and captures[at] is not none
      and captures[at] != entry.pattern.bits
  }
}

pub spec fn with_conflict(conflicts: [NetPattern], entry: NetPattern?) -> [NetPattern] {
  if entry is some(reading) and not conflicts.has(reading) {
    conflicts + [reading]
  } else {
    conflicts
  }
}

// Returns false if the test already had this very capture, as it does when a station sends one
// again after a crash. One that conflicts is refused, but it's first added to `conflicts`.
pub fn BoardTest.add(edit self, netlist: Netlist, entry: NetPattern) -> Bool fails CaptureRefusal {
  require @captures.size == netlist.nets.size
  claim @captures.size == old @captures.size

  // The capture goes to the net that it names, and to no other.
  claim if succeeds {
    every at, net in netlist.nets {
      @captures[at] == if net.name == entry.net { entry.pattern.bits } else { (old @captures)[at] }
    }
  }

  claim succeeds == has_room_for(old @captures, entry, netlist)
  claim if succeeds { result == (@captures != old @captures) }

  // No capture is ever replaced.
  claim every at, capture in old @captures { capture is none or @captures[at] == capture }
  claim if fails or not result { @captures == old @captures }

  // A reading that differs is kept, once. Nothing else is.
  claim (fails CaptureRefusal.conflict(_)) == conflicts_with(old @captures, entry, netlist)
  claim @conflicts
    == if conflicts_with(old @captures, entry, netlist) {
      with_conflict(old @conflicts, entry)
    } else {
      old @conflicts
    }

  at = netlist.find(entry.net) else fail CaptureRefusal.unknown_net
  vectors = netlist.vectors
  if entry.pattern.vectors != vectors { fail CaptureRefusal.wrong_length(vectors) }
  if @captures[at] is some(saved) {
    if saved == entry.pattern.bits { return false }
    @conflicts.push_unique(entry)
    fail CaptureRefusal.conflict(Pattern { bits: saved, vectors })
  }

  @captures[at] = entry.pattern.bits
  @captured_count += 1
  true
}

// The net that the entry names has its pattern.
pub spec fn holds(captures: [U128?], entry: NetPattern, netlist: Netlist) -> Bool {
  entry.pattern.vectors == netlist.vectors and any at, net in netlist.nets {
    net.name == entry.net and at < captures.size and captures[at] == entry.pattern.bits
  }
}

// Returns the captures in the netlist's order.
pub fn BoardTest.entries(self, netlist: Netlist) -> List<NetPattern> {
  require @captures.size == netlist.nets.size
  claim result.size == @captured_count
  claim every entry in result { holds(@captures, entry, netlist) }
  claim every at, net in netlist.nets {
    if @captures[at] is not none {
      any entry in result { entry.net == net.name }
    }
  }

  var entries = List<NetPattern>()
  for at, net in netlist.nets {
    invariant entries.size == @captures[..at].count(capture => capture is not none)

    bits = @captures[at] else continue
    entries.push(NetPattern { net: net.name, pattern: Pattern { bits, vectors: netlist.vectors } })
  }

  entries
}
