// What each repair changed, going by each test's first captures and conflicts.
pub module

import ./board_tests { BoardTest }
import ./misreads { has_misread, is_misread }
import ./netlists { Netlist }

pub type ChangeKind = cleared | newly_misread

pub data Change { net: Size, kind: ChangeKind }

// What a test shows of a net. It shows neither if it didn't capture the net, or if the net read its
// code and then conflicted.
type Condition = good | misread

// Is given a board's tests in order, and compares each with those before it.
pub type Repairs {
  netlist: read Netlist,
  conditions: List<Condition?>,  // for each net, what the last test to show either showed
  earlier: ProofOnly<List<BoardTest>> = proof_only([]),
}
  claim @conditions.size == @netlist.nets.size
  claim every net, condition in @conditions { is_last_shown(condition, net, @netlist, @earlier) }

// The test shows whether the net is good or misread.
spec fn is_conclusive(net: Int, netlist: Netlist, test: BoardTest) -> Bool {
  0 <= net < min(netlist.nets.size, test.captures.size)
    and test.captures[net] is not none
    and (is_misread(net, netlist, test)
      or every reading in test.conflicts { reading.net != netlist.nets[net].name })
}

spec fn is_last_conclusive(at: Int, net: Int, netlist: Netlist, tests: [BoardTest]) -> Bool {
  0 <= at < tests.size
    and is_conclusive(net, netlist, tests[at])
    and every later in at + 1..tests.size { not is_conclusive(net, netlist, tests[later]) }
}

spec fn is_last_shown(
  condition: Condition?,
  net: Int,
  netlist: Netlist,
  tests: [BoardTest],
) -> Bool {
  match condition {
    none => every test in tests { not is_conclusive(net, netlist, test) }
    some(shown) => any at in 0..tests.size {
      is_last_conclusive(at, net, netlist, tests)
        and is_misread(net, netlist, tests[at]) == (shown is :misread)
    }
  }
}

spec fn has_changed(
  change: Change,
  netlist: Netlist,
  earlier: [BoardTest],
  test: BoardTest,
) -> Bool {
  net = change.net
  net < netlist.nets.size
    and is_conclusive(net, netlist, test)
    and is_misread(net, netlist, test) == (change.kind is :newly_misread)
    and any at in 0..earlier.size {
      is_last_conclusive(at, net, netlist, earlier)
        and is_misread(net, netlist, earlier[at]) == (change.kind is :cleared)
    }
}

pub fn Repairs.new(netlist: Netlist) -> Repairs {
  claim result.earlier.is_empty() and identical(result.netlist, netlist)

  Repairs { netlist, conditions: netlist.nets.map(_ => none) }
}

// Takes the board's next test, and returns the nets whose condition it shows to have changed.
pub fn Repairs.add(edit self, test: BoardTest) -> List<Change> {
  require test.captures.size == @netlist.nets.size
  claim @earlier == old @earlier + [test] and identical(@netlist, old @netlist)
  claim every change: Change {
    result.has(change) == has_changed(change, @netlist, old @earlier, test)
  }

  // A net is never called cleared in a test in which it misread or conflicted.
  claim every change in result {
    if change.kind is :cleared {
      test.captures[change.net] == @netlist.nets[change.net].code
        and every reading in test.conflicts { reading.net != @netlist.nets[change.net].name }
    }
  }

  // Each net is listed once at most, in the netlist's order.
  claim every at in 1..result.size { result[at - 1].net < result[at].net }

  // This saves searching the test's conflicts once for each net.
  conflicted = Set.of(test.conflicts.map(reading => reading.net))
  var changes = List<Change>()
  for net, capture in test.captures {
    invariant every change: Change {
      changes.has(change) == (change.net < net and has_changed(change, @netlist, @earlier, test))
    }

    if capture is none { continue }

    condition: Condition = if has_misread(net, @netlist, test) { :misread } else { :good }
    if condition is :good and conflicted.has(@netlist.nets[net].name) { continue }

    if @conditions[net] is some(before) and before != condition {
      changes.push(Change { net, kind: if condition is :good { :cleared } else { :newly_misread } })
    }

    @conditions[net] = condition
  }

  @earlier = proof_only(@earlier + [test])
  changes
}
