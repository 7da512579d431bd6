// What a repair changed, going by each test's first captures and conflicts.
pub module

import ./board_tests { BoardTest }
import ./misreads { has_misread, is_misread }
import ./netlists { Netlist }

pub type ChangeKind = cleared | newly_misread

pub data Change { net: Size, kind: ChangeKind }

// A net that read its code and then conflicted is neither good nor misread, so it counts as not
// captured.
spec fn is_captured(net: Int, netlist: Netlist, test: BoardTest) -> Bool {
  0 <= net < min(netlist.nets.size, test.captures.size)
    and test.captures[net] is not none
    and (is_misread(net, netlist, test)
      or every reading in test.conflicts { reading.net != netlist.nets[net].name })
}

spec fn is_last_to_capture(at: Int, net: Int, netlist: Netlist, tests: [BoardTest]) -> Bool {
  0 <= at < tests.size
    and is_captured(net, netlist, tests[at])
    and every later in at + 1..tests.size { not is_captured(net, netlist, tests[later]) }
}

spec fn has_changed(
  change: Change,
  netlist: Netlist,
  earlier: [BoardTest],
  test: BoardTest,
) -> Bool {
  net = change.net
  net < netlist.nets.size
    and is_captured(net, netlist, test)
    and is_misread(net, netlist, test) == (change.kind is :newly_misread)
    and any at in 0..earlier.size {
      is_last_to_capture(at, net, netlist, earlier)
        and is_misread(net, netlist, earlier[at]) == (change.kind is :cleared)
    }
}

// Compares each net that `test` captured with the last of the `earlier` tests that captured it.
pub fn changes(netlist: Netlist, earlier: [BoardTest], test: BoardTest) -> List<Change> {
  require test.captures.size == netlist.nets.size
  claim every change: Change {
    result.has(change) == has_changed(change, netlist, earlier, test)
  }

  // A net is never called cleared in a test in which it misread or conflicted.
  claim every change in result {
    if change.kind is :cleared {
      test.captures[change.net] == netlist.nets[change.net].code
        and every reading in test.conflicts { reading.net != netlist.nets[change.net].name }
    }
  }

  // Each net is listed once at most, in the netlist's order.
  claim every at in 1..result.size { result[at - 1].net < result[at].net }

  conflicted = conflicted_nets(test)
  conflicted_earlier = earlier.map(other => conflicted_nets(other))
  var found = List<Change>()
  for at in 0..netlist.nets.size {
    if not counts_as_captured(at, netlist, test, conflicted) { continue }

    before = last_to_capture(at, netlist, earlier, conflicted_earlier) else continue
    was_good = not has_misread(at, netlist, earlier[before])
    is_good = not has_misread(at, netlist, test)
    if is_good and not was_good { found.push(Change { net: at, kind: :cleared }) }
    if was_good and not is_good { found.push(Change { net: at, kind: :newly_misread }) }
  }

  found
}

spec fn names_conflicts(names: Set<Text>, test: BoardTest) -> Bool {
  every name: Text {
    names.has(name) == any reading in test.conflicts { reading.net == name }
  }
}

// This saves searching a test's conflicts once for each net.
fn conflicted_nets(test: BoardTest) -> Set<Text> {
  claim names_conflicts(result, test)

  Set.of(test.conflicts.map(reading => reading.net))
}

fn counts_as_captured(at: Size, netlist: Netlist, test: BoardTest, conflicted: Set<Text>) -> Bool {
  claim if names_conflicts(conflicted, test) { result == is_captured(at, netlist, test) }

  has_misread(at, netlist, test)
    or test.captures[at] is not none and not conflicted.has(netlist.nets[at].name)
}

fn last_to_capture(
  at: Size,
  netlist: Netlist,
  tests: [BoardTest],
  conflicted: [Set<Text>],
) -> Size? {
  proved require conflicted.size == tests.size
  proved require every test_at, test in tests { names_conflicts(conflicted[test_at], test) }
  claim match result {
    some(last) => is_last_to_capture(last, at, netlist, tests)
    none => every test in tests { not is_captured(at, netlist, test) }
  }

  for test_at, test in reverse tests {
    if counts_as_captured(at, netlist, test, conflicted[test_at]) { return test_at }
  }

  none
}
