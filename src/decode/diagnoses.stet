// All that's worked out from one test: its verdict, its misreads and their suspects.
pub module

import ./board_tests { BoardTest }
import ./faults { Fault, explains, has_no_repeats, is_on, would_give_captures }
import ./findings { Finding, are_apart, findings_of, is_listed, is_rightly_marked, is_well_grouped }
import ./misreads { is_misread, is_rising, misread_nets }
import ./netlists { NetPattern, Netlist }
import ./verdicts { Verdict, verdict_of }

pub data Diagnosis {
  verdict: Verdict,
  misread: List<Size>,  // the nets that read something other than their codes
  findings: List<Finding>,
  most_likely: Fault?,      // the suspect that explains every misread, if just one does
  unexplained: List<Size>,  // the misread nets that no suspect touches
  conflicts: List<NetPattern>,
}

pub fn diagnose(netlist: Netlist, test: BoardTest) -> Diagnosis {
  require test.captures.size == netlist.nets.size
  claim result.verdict == verdict_of(netlist, test)
  claim result.conflicts == test.conflicts

  spec all_match = every at, net in netlist.nets { test.captures[at] == net.code }

  // A test passes just when every net was captured and only ever read its code, and it then has no
  // suspects.
  claim (result.verdict is :passed) == (all_match and test.conflicts.is_empty())
  claim if all_match { result.findings.is_empty() }

  // It fails just when readings conflict or a net misread, with a suspect or without. So the rest
  // are incomplete.
  claim (result.verdict is :failed)
    == (not test.conflicts.is_empty()
      or any at in 0..netlist.nets.size { is_misread(at, netlist, test) })

  // Each net that misread is listed once, in order, and no other is.
  claim is_rising(result.misread)
  claim every at: Size { result.misread.has(at) == is_misread(at, netlist, test) }

  // The findings hold every suspect, and nothing else.
  claim every fault: Fault {
    if faults.is_suspect(fault, netlist, test) { is_listed(fault, result.findings) }
  }

  claim every finding in result.findings {
    every fault in finding.suspects { faults.is_suspect(fault, netlist, test) }
  }

  // Once a net has misread, a board's one real fault is listed, however few nets were captured.
  claim every fault: Fault {
    if not result.misread.is_empty() and would_give_captures(fault, netlist, test) {
      is_listed(fault, result.findings)
    }
  }

  // Shorts that read alike share one finding, which has their AND, and no suspect is listed twice.
  claim every finding in result.findings {
    is_well_grouped(finding, netlist) and has_no_repeats(finding.suspects)
  }

  claim are_apart(result.findings)

  // A finding of shorts is marked just when none of them is on every net that misread as it.
  claim every finding in result.findings { is_rightly_marked(finding, netlist, test) }

  // A fault is called most likely just when it would give a failing board's captures, and no other
  // would.
  claim every fault: Fault {
    (result.most_likely == fault)
      == (not result.misread.is_empty()
        and would_give_captures(fault, netlist, test)
        and every other: Fault {
          other == fault or not would_give_captures(other, netlist, test)
        })
  }

  // A net is unexplained just when it misread and no suspect is on it.
  claim is_rising(result.unexplained)
  claim every at: Size {
    result.unexplained.has(at)
      == (is_misread(at, netlist, test)
        and not any fault: Fault { faults.is_suspect(fault, netlist, test) and is_on(at, fault) })
  }

  // A board that reads as a short or an open would is never let through.
  claim every fault: Fault {
    if faults.is_suspect(fault, netlist, test) { result.verdict is :failed }
  }

  verdict = verdict_of(netlist, test)
  misread = misread_nets(netlist, test)
  if misread.is_empty() {
    return Diagnosis {
      verdict,
      misread,
      findings: [],
      most_likely: none,
      unexplained: [],
      conflicts: test.conflicts,
    }
  }

  suspects = faults.suspects(netlist, test)
  prove every fault: Fault {
    would_give_captures(fault, netlist, test) == (suspects.has(fault) and explains(fault, misread))
  }

  Diagnosis {
    verdict,
    misread,
    findings: findings_of(suspects, misread, netlist, test),
    most_likely: only_explanation(misread, suspects),
    unexplained: untouched(misread, suspects),
    conflicts: test.conflicts,
  }
}

fn only_explanation(misread: [Size], suspects: [Fault]) -> Fault? {
  proved require has_no_repeats(suspects)
  claim if result is some(only) {
    suspects.has(only) and every fault in suspects { explains(fault, misread) == (fault == only) }
  }

  claim if result is none {
    every fault in suspects {
      not explains(fault, misread)
        or any other in suspects { other != fault and explains(other, misread) }
    }
  }

  [only] = suspects.filter(fault => fault.touches_all(misread)) else return none
  only
}

fn untouched(nets: [Size], suspects: [Fault]) -> List<Size> {
  claim if is_rising(nets) { is_rising(result) }
  claim every net: Size {
    result.has(net) == (nets.has(net) and not any fault in suspects { is_on(net, fault) })
  }

  var touched = Set<Size>()
  for fault in suspects {
    match fault {
      :short(a, b) => touched.extend([a, b])
      :open(net) => touched.extend([net])
    }
  }

  nets.filter(net => not touched.has(net))
}
