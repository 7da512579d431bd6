// Turns a board's captures into a verdict, and arranges its suspects for a technician.
pub module

import u128 { U128 }
import ./boards { Board }
import ./faults { Fault }
import ./netlists { Netlist }

// A board is incomplete if nothing has misread so far, but some nets haven't been captured.
pub type Verdict = passed | failed | incomplete

// The suspects that would all produce one capture.
pub data Finding { capture: U128, suspects: List<Fault> }

pub data Diagnosis {
  verdict: Verdict,
  misread: List<Size>,  // the nets that read something other than their codes
  findings: List<Finding>,
  most_likely: Fault?,      // the suspect that explains every misread by itself
  unexplained: List<Size>,  // the misread nets that no suspect touches
}

pub fn Finding.is_ambiguous(self) -> Bool { @suspects.size > 1 }

spec fn is_listed(fault: Fault, findings: [Finding]) -> Bool {
  any finding in findings { finding.suspects.has(fault) }
}

pub fn diagnose(netlist: Netlist, board: Board) -> Diagnosis {
  require board.captures.size == netlist.nets.size

  spec all_match = every at, net in netlist.nets { board.captures[at] == net.code }

  // A board passes just when every net was captured and read its code, and it then has no suspects.
  claim (result.verdict is :passed) == all_match
  claim if all_match { result.findings.is_empty() }

  // It fails just when a net misread, with a suspect or without. So the rest are incomplete.
  claim (result.verdict is :failed)
    == any at in 0..netlist.nets.size { is_misread(at, netlist, board) }

  // Each net that misread is listed once, in order, and no other is.
  claim is_rising(result.misread)
  claim every at: Size { result.misread.has(at) == is_misread(at, netlist, board) }

  // The findings hold every suspect, and nothing else.
  claim every fault: Fault {
    if faults.is_suspect(fault, netlist, board) { is_listed(fault, result.findings) }
  }

  claim every finding in result.findings {
    every fault in finding.suspects { faults.is_suspect(fault, netlist, board) }
  }

  // A board that reads as a short or an open would is never let through.
  claim every fault: Fault {
    if faults.is_suspect(fault, netlist, board) { result.verdict is :failed }
  }

  misread = misread_nets(netlist, board)
  if misread.is_empty() {
    is_complete = board.captures.all(capture => capture is not none)
    return Diagnosis {
      verdict: if is_complete { :passed } else { :incomplete },
      misread,
      findings: [],
      most_likely: none,
      unexplained: [],
    }
  }

  suspects = faults.suspects(netlist, board)
  Diagnosis {
    verdict: :failed,
    misread,
    findings: findings_of(suspects, netlist),
    most_likely: suspects.first_where(fault => misread.all(net => fault.touches(net))),
    unexplained: untouched(misread, suspects),
  }
}

spec fn is_misread(at: Int, netlist: Netlist, board: Board) -> Bool {
  0 <= at < min(netlist.nets.size, board.captures.size)
    and board.captures[at] is some(capture)
    and capture != netlist.nets[at].code
}

spec fn is_rising(nets: [Size]) -> Bool {
  every later in 0..nets.size {
    every earlier in 0..later { nets[earlier] < nets[later] }
  }
}

fn misread_nets(netlist: Netlist, board: Board) -> List<Size> {
  require board.captures.size == netlist.nets.size
  claim is_rising(result)
  claim every at in result { is_misread(at, netlist, board) }
  claim every at in 0..netlist.nets.size {
    if is_misread(at, netlist, board) { result.has(at) }
  }

  var misread = List<Size>()
  for at, net in netlist.nets {
    if board.captures[at] is some(capture) and capture != net.code { misread.push(at) }
  }

  misread
}

// Shorts that read alike share a finding. Each open has its own, after the shorts, since one net
// being open casts no doubt on another.
fn findings_of(suspects: [Fault], netlist: Netlist) -> List<Finding> {
  claim every fault in suspects { is_listed(fault, result) }
  claim every finding in result {
    every fault in finding.suspects { suspects.has(fault) }
  }

  var shorts = Map<U128, List<Fault>>(), opens = List<Finding>()
  for at, fault in suspects {
    invariant every done in suspects[..at] {
      is_listed(done, opens) or any _, alike in shorts { alike.has(done) }
    }

    invariant every _, alike in shorts {
      every short in alike { suspects.has(short) }
    }

    invariant every finding in opens {
      every open in finding.suspects { suspects.has(open) }
    }

    capture = fault.predicted_capture(netlist)
    match fault {
      :short(_, _) => shorts.get_or_insert(capture, []).push(fault)
      :open(_) => opens.push(Finding { capture, suspects: [fault] })
    }
  }

  shorts.map((capture, alike) => Finding { capture, suspects: alike }) + opens
}

fn untouched(nets: [Size], suspects: [Fault]) -> List<Size> {
  var touched = Set<Size>()
  for fault in suspects {
    match fault {
      :short(a, b) => touched.extend([a, b])
      :open(net) => touched.extend([net])
    }
  }

  nets.filter(net => not touched.has(net))
}
