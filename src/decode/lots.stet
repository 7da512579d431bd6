// A lot's yield, and the nets that go wrong most.
pub module

import ./board_tests { BoardTest }
import ./faults { has_no_repeats }
import ./histories { History }
import ./misreads { has_misread, is_misread }
import ./netlists { Netlist }
import ./verdicts { has_failed, has_passed, verdict_of }

pub type Standing = passed | passed_after_failing | failed | incomplete

pub type Lot {
  pub readonly standings: List<Standing> = [],  // one for each board
  pub readonly misreads: List<Size>,  // for each net, the number of boards on which it ever misread
}

pub fn Lot.new(netlist: Netlist) -> Lot {
  claim result.standings.is_empty() and result.misreads.size == netlist.nets.size
  claim every count in result.misreads { count == 0 }

  Lot { misreads: netlist.nets.map(_ => 0) }
}

pub fn Lot.add(edit self, netlist: Netlist, history: History) {
  require @misreads.size == netlist.nets.size
  claim @misreads.size == netlist.nets.size

  // The board is counted once, and once for each net that misread in any of its tests.
  claim @standings == old @standings + [standing_of(netlist, history)]
  claim every at, before in old @misreads {
    @misreads[at] == before + if has_ever_misread(at, netlist, history) { 1 } else { 0 }
  }

  @standings.push(standing_of(netlist, history))
  for at in 0..netlist.nets.size {
    if has_misread(at, netlist, history.latest)
        or history.earlier.any(test => has_misread(at, netlist, test)) {
      @misreads[at] += 1
    }
  }
}

spec fn has_ever_misread(at: Int, netlist: Netlist, history: History) -> Bool {
  is_misread(at, netlist, history.latest)
    or any test in history.earlier { is_misread(at, netlist, test) }
}

fn standing_of(netlist: Netlist, history: History) -> Standing {
  claim (result is :passed | :passed_after_failing) == has_passed(netlist, history.latest)
  claim (result is :failed) == has_failed(netlist, history.latest)
  claim (result is :passed_after_failing)
    == (has_passed(netlist, history.latest)
      and any test in history.earlier { has_failed(netlist, test) })

  match verdict_of(netlist, history.latest) {
    :passed if history.earlier.any(test => verdict_of(netlist, test) is :failed) =>
      :passed_after_failing
    :passed => :passed
    :failed => :failed
    :incomplete => :incomplete
  }
}

// Returns the nets that misread on any board, the worst first and then in the netlist's order.
pub fn Lot.worst_nets(self) -> List<Size> {
  claim every at: Size {
    result.has(at) == (at < @misreads.size and @misreads[at] > 0)
  }

  claim every place in 1..result.size {
    above = result[place - 1]
    below = result[place]
    @misreads[above] > @misreads[below] or @misreads[above] == @misreads[below] and above < below
  }

  var nets = List<Size>()
  for at, count in @misreads {
    invariant has_no_repeats(nets) and every net in nets { net < at }

    if count > 0 { nets.push(at) }
  }

  nets.sort_by(at => (-@misreads[at], at))
  nets
}
