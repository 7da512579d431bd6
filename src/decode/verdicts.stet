// Whether a test passed.
pub module

import ./board_tests { BoardTest }
import ./misreads { is_misread, misread_nets }
import ./netlists { Netlist }

// A test is incomplete if nothing has misread or conflicted so far, but some nets haven't been
// captured.
pub type Verdict = passed | failed | incomplete

internal spec fn has_passed(netlist: Netlist, test: BoardTest) -> Bool {
  test.conflicts.is_empty()
    and every at, net in netlist.nets { at < test.captures.size and test.captures[at] == net.code }
}

internal spec fn has_failed(netlist: Netlist, test: BoardTest) -> Bool {
  not test.conflicts.is_empty() or any at in 0..netlist.nets.size { is_misread(at, netlist, test) }
}

// This doesn't look for suspects, so it's as quick on a dead board as on any other.
pub fn verdict_of(netlist: Netlist, test: BoardTest) -> Verdict {
  require test.captures.size == netlist.nets.size
  claim (result is :passed) == has_passed(netlist, test)
  claim (result is :failed) == has_failed(netlist, test)

  if not test.conflicts.is_empty() or not misread_nets(netlist, test).is_empty() { return :failed }

  if test.captures.all(capture => capture is not none) { :passed } else { :incomplete }
}
