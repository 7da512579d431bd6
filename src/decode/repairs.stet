// What a repair changed, going by each test's first captures.
pub module

import ./boards { Board }
import ./diagnoses { is_misread }
import ./netlists { Netlist }

pub type ChangeKind = cleared | newly_misread

pub data Change { net: Size, kind: ChangeKind }

spec fn is_captured(net: Int, board: Board) -> Bool {
  0 <= net < board.captures.size and board.captures[net] is not none
}

spec fn is_last_to_capture(at: Int, net: Int, tests: [Board]) -> Bool {
  0 <= at < tests.size
    and is_captured(net, tests[at])
    and every later in at + 1..tests.size { not is_captured(net, tests[later]) }
}

spec fn has_changed(change: Change, netlist: Netlist, earlier: [Board], board: Board) -> Bool {
  net = change.net
  net < netlist.nets.size
    and is_captured(net, board)
    and is_misread(net, netlist, board) == (change.kind is :newly_misread)
    and any at in 0..earlier.size {
      is_last_to_capture(at, net, earlier)
        and is_misread(net, netlist, earlier[at]) == (change.kind is :cleared)
    }
}

// Compares each net that `board` captured with the last of the `earlier` tests that captured it.
pub fn changes(netlist: Netlist, earlier: [Board], board: Board) -> List<Change> {
  require board.captures.size == netlist.nets.size
  claim every change: Change {
    result.has(change) == has_changed(change, netlist, earlier, board)
  }

  // A net is never called cleared in a test in which it misread or conflicted.
  claim every change in result {
    if change.kind is :cleared {
      board.captures[change.net] == netlist.nets[change.net].code
        and every reading in board.conflicts { reading.net != netlist.nets[change.net].name }
    }
  }

  // Each net is listed once at most, in the netlist's order.
  claim every at in 1..result.size { result[at - 1].net < result[at].net }

  var found = List<Change>()
  for at, net in netlist.nets {
    now = board.captures[at] else continue
    before = earlier.last_where(tested => tested.captures[at] is not none) else continue
    was_good = before.captures[at] == net.code
    if now == net.code and not was_good { found.push(Change { net: at, kind: :cleared }) }
    if now != net.code and was_good { found.push(Change { net: at, kind: :newly_misread }) }
  }

  found
}
