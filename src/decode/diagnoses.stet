// Turns a test's captures into a verdict, and arranges its suspects for a technician.
pub module

import ./board_tests { BoardTest }
import ./faults { Fault, explains, has_no_repeats, is_on, would_give_captures }
import ./findings { Finding, are_apart, findings_of, is_listed, is_rightly_marked, is_well_grouped }
import ./misreads { is_misread, is_rising, misread_nets }
import ./netlists { NetPattern, Netlist }
import ./verdicts { Verdict, verdict_of }

pub data Diagnosis {
  verdict: Verdict,
  misread: List<Size>,  // the nets that read something other than their codes
  findings: List<Finding>,
  most_likely: Fault?,      // the suspect that explains every misread, if just one does
  unexplained: List<Size>,  // the misread nets that no suspect touches
  conflicts: List<NetPattern>,
}

pub fn diagnose(netlist: Netlist, test: BoardTest) -> Diagnosis {
  require test.captures.size == netlist.nets.size
  claim result.verdict == verdict_of(netlist, test)
  claim result.conflicts == test.conflicts

  spec all_match = every at, net in netlist.nets { test.captures[at] == net.code }

  // A test passes just when every net was captured and only ever read its code, and it then has no
  // suspects.
  claim (result.verdict is :passed) == (all_match and test.conflicts.is_empty())
  claim if all_match { result.findings.is_empty() }

  // It fails just when readings conflict or a net misread, with a suspect or without. So the rest
  // are incomplete.
  claim (result.verdict is :failed)
    == (not test.conflicts.is_empty()
      or any at in 0..netlist.nets.size { is_misread(at, netlist, test) })

  // Each net that misread is listed once, in order, and no other is.
  claim is_rising(result.misread)
  claim every at: Size { result.misread.has(at) == is_misread(at, netlist, test) }

  // The findings hold every suspect, and nothing else.
  claim every fault: Fault {
    if faults.is_suspect(fault, netlist, test) { is_listed(fault, result.findings) }
  }

  claim every finding in result.findings {
    every fault in finding.suspects { faults.is_suspect(fault, netlist, test) }
  }

  // Once a net has misread, a board's one real fault is listed, however few nets were captured.
  claim every fault: Fault {
    if not result.misread.is_empty() and would_give_captures(fault, netlist, test) {
      is_listed(fault, result.findings)
    }
  }

  // Shorts that read alike share one finding, which has their AND, and no suspect is listed twice.
  claim every finding in result.findings {
    is_well_grouped(finding, netlist) and has_no_repeats(finding.suspects)
  }

  claim are_apart(result.findings)

  // A finding of shorts is marked just when none of them is on every net that misread as it.
  claim every finding in result.findings { is_rightly_marked(finding, netlist, test) }

  // A fault is called most likely just when it would give a failing board's captures, and no other
  // would.
  claim every fault: Fault {
    (result.most_likely == fault)
      == (not result.misread.is_empty()
        and would_give_captures(fault, netlist, test)
        and every other: Fault {
          other == fault or not would_give_captures(other, netlist, test)
        })
  }

  // A net is unexplained just when it misread and no suspect is on it.
  claim is_rising(result.unexplained)
  claim every at: Size {
    result.unexplained.has(at)
      == (is_misread(at, netlist, test)
        and not any fault: Fault { faults.is_suspect(fault, netlist, test) and is_on(at, fault) })
  }

  // A board that reads as a short or an open would is never let through.
  claim every fault: Fault {
    if faults.is_suspect(fault, netlist, test) { result.verdict is :failed }
  }

  verdict = verdict_of(netlist, test)
  misread = misread_nets(netlist, test)
  if misread.is_empty() {
    return Diagnosis {
      verdict,
      misread,
      findings: [],
      most_likely: none,
      unexplained: [],
      conflicts: test.conflicts,
    }
  }

  suspects = faults.suspects(netlist, test)
  prove every fault: Fault {
    would_give_captures(fault, netlist, test) == (suspects.has(fault) and explains(fault, misread))
  }

  Diagnosis {
    verdict,
    misread,
    findings: findings_of(suspects, misread, netlist, test),
    most_likely: only_explanation(misread, suspects),
    unexplained: untouched(misread, suspects),
    conflicts: test.conflicts,
  }
}

// Returns the part that's about one net, or none if nothing is. A finding is kept whole or not at
// all, since part of an ambiguous one would hide faults that read alike.
pub fn Diagnosis.about(take self, net: Size, netlist: Netlist) -> Diagnosis? {
  require net < netlist.nets.size

  spec name = netlist.nets[net].name
  claim (result is not none)
    == (@misread.has(net)
      or (any finding in @findings { is_about(net, finding) })
      or any reading in @conflicts { reading.net == name })

  claim if result is some(kept) {
    kept.misread == @misread.filter(at => at == net)
      and kept.findings == @findings.filter(finding => is_about(net, finding))
      and kept.unexplained == @unexplained.filter(at => at == net)
      and kept.conflicts == @conflicts.filter(reading => reading.net == name)
      and kept.verdict == @verdict
      and kept.most_likely == @most_likely
  }

  var part = self
  part.misread.retain(at => at == net)
  part.findings.retain(finding => finding.suspects.any(fault => fault.touches(net)))
  part.unexplained.retain(at => at == net)
  part.conflicts.retain(reading => reading.net == netlist.nets[net].name)

  // An unexplained net has also misread.
  if part.misread.is_empty() and part.findings.is_empty() and part.conflicts.is_empty() {
    return none
  }

  part
}

spec fn is_about(net: Int, finding: Finding) -> Bool {
  any fault in finding.suspects { is_on(net, fault) }
}

// What someone who looks at just one net can rely on, in terms of the board itself.
pub proof fn one_net_is_safe_to_view(net: Size, netlist: Netlist, test: BoardTest) {
  require test.captures.size == netlist.nets.size, net < netlist.nets.size

  spec shown = diagnose(netlist, test).about(net, netlist)

  // The net's misread is never left out, and nor is a suspect that's on it.
  claim if is_misread(net, netlist, test) { shown is some(part) and part.misread.has(net) }
  claim every fault: Fault {
    if faults.is_suspect(fault, netlist, test) and is_on(net, fault) {
      shown is some(part) and is_listed(fault, part.findings)
    }
  }

  // If any suspect is shown, then so is a board's one real fault, even if it's on other nets.
  claim every fault: Fault {
    if shown is some(part)
        and not part.findings.is_empty()
        and would_give_captures(fault, netlist, test) {
      is_listed(fault, part.findings)
    }
  } by {
    real_fault_is_in_each_finding(fault, netlist, test)
  }
}

// If one repair could mend the board, no finding says that none is enough.
pub proof fn one_real_fault_is_enough(fault: Fault, netlist: Netlist, test: BoardTest) {
  require test.captures.size == netlist.nets.size

  spec diagnosis = diagnose(netlist, test)
  claim every finding in diagnosis.findings {
    if would_give_captures(fault, netlist, test) { not finding.is_none_enough }
  } by {
    real_fault_is_in_each_finding(fault, netlist, test)
  }
}

// A board with just one fault has just one finding, since each net that misread reads alike.
proof fn real_fault_is_in_each_finding(fault: Fault, netlist: Netlist, test: BoardTest) {
  require test.captures.size == netlist.nets.size

  spec diagnosis = diagnose(netlist, test)
  claim every finding in diagnosis.findings {
    if would_give_captures(fault, netlist, test) { finding.suspects.has(fault) }
  } by {
    suspect_reads_as_real_fault(finding.suspects[0], fault, netlist, test)
  }
}

proof fn suspect_reads_as_real_fault(
  suspect: Fault,
  fault: Fault,
  netlist: Netlist,
  test: BoardTest,
) {
  require test.captures.size == netlist.nets.size

  spec nets = netlist.nets
  claim if faults.is_suspect(suspect, netlist, test) and would_give_captures(fault, netlist, test) {
    faults.is_suspect(fault, netlist, test)
      and (suspect == fault
        or suspect is :short(a, b)
          and fault is :short(c, d)
          and nets[a].code.bit_and(nets[b].code) == nets[c].code.bit_and(nets[d].code))
  }
}

fn only_explanation(misread: [Size], suspects: [Fault]) -> Fault? {
  proved require has_no_repeats(suspects)
  claim if result is some(only) {
    suspects.has(only) and every fault in suspects { explains(fault, misread) == (fault == only) }
  }

  claim if result is none {
    every fault in suspects {
      not explains(fault, misread)
        or any other in suspects { other != fault and explains(other, misread) }
    }
  }

  [only] = suspects.filter(fault => fault.touches_all(misread)) else return none
  only
}

fn untouched(nets: [Size], suspects: [Fault]) -> List<Size> {
  claim if is_rising(nets) { is_rising(result) }
  claim every net: Size {
    result.has(net) == (nets.has(net) and not any fault in suspects { is_on(net, fault) })
  }

  var touched = Set<Size>()
  for fault in suspects {
    match fault {
      :short(a, b) => touched.extend([a, b])
      :open(net) => touched.extend([net])
    }
  }

  nets.filter(net => not touched.has(net))
}
