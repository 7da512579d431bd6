// Turns a test's captures into a verdict, and arranges its suspects for a technician.
pub module

import u128 { U128 }
import ./board_tests { BoardTest }
import ./faults { Fault, has_no_repeats }
import ./misreads { is_misread, is_rising, misread_nets }
import ./netlists { NetPattern, Netlist }
import ./patterns

// A test is incomplete if nothing has misread or conflicted so far, but some nets haven't been
// captured.
pub type Verdict = passed | failed | incomplete

// The suspects that would all produce one capture.
pub data Finding {
  capture: U128,
  suspects: List<Fault>,
  // whether they're shorts, and no one of them is on every net that misread as that capture
  is_none_enough: Bool = false,
}

pub data Diagnosis {
  verdict: Verdict,
  misread: List<Size>,  // the nets that read something other than their codes
  findings: List<Finding>,
  most_likely: Fault?,      // the suspect that explains every misread, if just one does
  unexplained: List<Size>,  // the misread nets that no suspect touches
  conflicts: List<NetPattern>,
}

pub fn Finding.is_ambiguous(self) -> Bool { @suspects.size > 1 }

spec fn is_listed(fault: Fault, findings: [Finding]) -> Bool {
  any finding in findings { finding.suspects.has(fault) }
}

// A finding is one open, or shorts whose nets' codes AND to its capture.
spec fn is_well_grouped(finding: Finding, netlist: Netlist) -> Bool {
  nets = netlist.nets
  not finding.suspects.is_empty() and every fault in finding.suspects {
    match fault {
      :short(a, b) =>
        a < nets.size and b < nets.size and finding.capture == nets[a].code.bit_and(nets[b].code)
      :open(_) =>
        finding.suspects.size == 1 and finding.capture == patterns.all_ones(netlist.vectors)
    }
  }
}

// No two findings have the same suspect, or shorts that read alike.
spec fn are_apart(findings: [Finding]) -> Bool {
  every later in 0..findings.size {
    every earlier in 0..later {
      every a in findings[earlier].suspects {
        every b in findings[later].suspects {
          a != b
            and if a is :short(_, _) and b is :short(_, _) {
              findings[earlier].capture != findings[later].capture
            }
        }
      }
    }
  }
}

spec fn is_on(net: Int, fault: Fault) -> Bool {
  match fault {
    :short(a, b) => net == a or net == b
    :open(opened) => net == opened
  }
}

// The fault is on every net that misread as this capture.
spec fn is_enough(fault: Fault, capture: U128, netlist: Netlist, test: BoardTest) -> Bool {
  every at in 0..test.captures.size {
    if is_misread(at, netlist, test) and test.captures[at] == capture { is_on(at, fault) }
  }
}

spec fn is_rightly_marked(finding: Finding, netlist: Netlist, test: BoardTest) -> Bool {
  finding.is_none_enough == every fault in finding.suspects {
    fault is :short(_, _) and not is_enough(fault, finding.capture, netlist, test)
  }
}

// A board with just this fault would have given each capture so far. This is worded from the
// board's side, and not by the rule for suspects.
spec fn would_give_captures(fault: Fault, netlist: Netlist, test: BoardTest) -> Bool {
  nets = netlist.nets
  fits_netlist = match fault {
    :short(a, b) => a < b < nets.size
    :open(net) => net < nets.size
  }

  fits_netlist and every at in 0..min(nets.size, test.captures.size) {
    test.captures[at] is none
      or test.captures[at] == match fault {
        :short(a, b) if at == a or at == b => nets[a].code.bit_and(nets[b].code)
        :open(net) if at == net => patterns.all_ones(netlist.vectors)
        else => nets[at].code
      }
  }
}

// This doesn't look for suspects, so it's as quick on a dead board as on any other.
pub fn verdict_of(netlist: Netlist, test: BoardTest) -> Verdict {
  require test.captures.size == netlist.nets.size
  claim (result is :passed) == has_passed(netlist, test)
  claim (result is :failed) == has_failed(netlist, test)

  if not test.conflicts.is_empty() or not misread_nets(netlist, test).is_empty() { return :failed }

  if test.captures.all(capture => capture is not none) { :passed } else { :incomplete }
}

internal spec fn has_passed(netlist: Netlist, test: BoardTest) -> Bool {
  test.conflicts.is_empty()
    and every at, net in netlist.nets { at < test.captures.size and test.captures[at] == net.code }
}

internal spec fn has_failed(netlist: Netlist, test: BoardTest) -> Bool {
  not test.conflicts.is_empty() or any at in 0..netlist.nets.size { is_misread(at, netlist, test) }
}

pub fn diagnose(netlist: Netlist, test: BoardTest) -> Diagnosis {
  require test.captures.size == netlist.nets.size
  claim result.verdict == verdict_of(netlist, test)
  claim result.conflicts == test.conflicts

  spec all_match = every at, net in netlist.nets { test.captures[at] == net.code }

  // A test passes just when every net was captured and only ever read its code, and it then has no
  // suspects.
  claim (result.verdict is :passed) == (all_match and test.conflicts.is_empty())
  claim if all_match { result.findings.is_empty() }

  // It fails just when readings conflict or a net misread, with a suspect or without. So the rest
  // are incomplete.
  claim (result.verdict is :failed)
    == (not test.conflicts.is_empty()
      or any at in 0..netlist.nets.size { is_misread(at, netlist, test) })

  // Each net that misread is listed once, in order, and no other is.
  claim is_rising(result.misread)
  claim every at: Size { result.misread.has(at) == is_misread(at, netlist, test) }

  // The findings hold every suspect, and nothing else.
  claim every fault: Fault {
    if faults.is_suspect(fault, netlist, test) { is_listed(fault, result.findings) }
  }

  claim every finding in result.findings {
    every fault in finding.suspects { faults.is_suspect(fault, netlist, test) }
  }

  // Once a net has misread, a board's one real fault is listed, however few nets were captured.
  claim every fault: Fault {
    if not result.misread.is_empty() and would_give_captures(fault, netlist, test) {
      is_listed(fault, result.findings)
    }
  }

  // Shorts that read alike share one finding, which has their AND, and no suspect is listed twice.
  claim every finding in result.findings {
    is_well_grouped(finding, netlist) and has_no_repeats(finding.suspects)
  }

  claim are_apart(result.findings)

  // A finding of shorts is marked just when none of them is on every net that misread as it.
  claim every finding in result.findings { is_rightly_marked(finding, netlist, test) }

  // A fault is called most likely just when it would give a failing board's captures, and no other
  // would.
  claim every fault: Fault {
    (result.most_likely == fault)
      == (not result.misread.is_empty()
        and would_give_captures(fault, netlist, test)
        and every other: Fault {
          other == fault or not would_give_captures(other, netlist, test)
        })
  }

  // A net is unexplained just when it misread and no suspect is on it.
  claim is_rising(result.unexplained)
  claim every at: Size {
    result.unexplained.has(at)
      == (is_misread(at, netlist, test)
        and not any fault: Fault { faults.is_suspect(fault, netlist, test) and is_on(at, fault) })
  }

  // A board that reads as a short or an open would is never let through.
  claim every fault: Fault {
    if faults.is_suspect(fault, netlist, test) { result.verdict is :failed }
  }

  verdict = verdict_of(netlist, test)
  misread = misread_nets(netlist, test)
  if misread.is_empty() {
    return Diagnosis {
      verdict,
      misread,
      findings: [],
      most_likely: none,
      unexplained: [],
      conflicts: test.conflicts,
    }
  }

  suspects = faults.suspects(netlist, test)
  prove every fault: Fault {
    would_give_captures(fault, netlist, test) == (suspects.has(fault) and explains(fault, misread))
  }

  Diagnosis {
    verdict,
    misread,
    findings: findings_of(suspects, misread, netlist, test),
    most_likely: only_explanation(misread, suspects),
    unexplained: untouched(misread, suspects),
    conflicts: test.conflicts,
  }
}

// Returns the part that's about one net, or none if nothing is. A finding is kept whole or not at
// all, since part of an ambiguous one would hide faults that read alike.
pub fn Diagnosis.about(take self, net: Size, netlist: Netlist) -> Diagnosis? {
  require net < netlist.nets.size

  spec name = netlist.nets[net].name
  claim (result is not none)
    == (@misread.has(net)
      or (any finding in @findings { is_about(net, finding) })
      or any reading in @conflicts { reading.net == name })

  claim if result is some(kept) {
    kept.misread == @misread.filter(at => at == net)
      and kept.findings == @findings.filter(finding => is_about(net, finding))
      and kept.unexplained == @unexplained.filter(at => at == net)
      and kept.conflicts == @conflicts.filter(reading => reading.net == name)
      and kept.verdict == @verdict
      and kept.most_likely == @most_likely
  }

  var part = self
  part.misread.retain(at => at == net)
  part.findings.retain(finding => finding.suspects.any(fault => fault.touches(net)))
  part.unexplained.retain(at => at == net)
  part.conflicts.retain(reading => reading.net == netlist.nets[net].name)

  // An unexplained net has also misread.
  if part.misread.is_empty() and part.findings.is_empty() and part.conflicts.is_empty() {
    return none
  }

  part
}

spec fn is_about(net: Int, finding: Finding) -> Bool {
  any fault in finding.suspects { is_on(net, fault) }
}

// What someone who looks at just one net can rely on, in terms of the board itself.
pub proof fn one_net_is_safe_to_view(net: Size, netlist: Netlist, test: BoardTest) {
  require test.captures.size == netlist.nets.size, net < netlist.nets.size

  spec shown = diagnose(netlist, test).about(net, netlist)

  // The net's misread is never left out, and nor is a suspect that's on it.
  claim if is_misread(net, netlist, test) { shown is some(part) and part.misread.has(net) }
  claim every fault: Fault {
    if faults.is_suspect(fault, netlist, test) and is_on(net, fault) {
      shown is some(part) and is_listed(fault, part.findings)
    }
  }

  // If any suspect is shown, then so is a board's one real fault, even if it's on other nets.
  claim every fault: Fault {
    if shown is some(part)
        and not part.findings.is_empty()
        and would_give_captures(fault, netlist, test) {
      is_listed(fault, part.findings)
    }
  } by {
    real_fault_is_in_each_finding(fault, netlist, test)
  }
}

// If one repair could mend the board, no finding says that none is enough.
pub proof fn one_real_fault_is_enough(fault: Fault, netlist: Netlist, test: BoardTest) {
  require test.captures.size == netlist.nets.size

  spec diagnosis = diagnose(netlist, test)
  claim every finding in diagnosis.findings {
    if would_give_captures(fault, netlist, test) { not finding.is_none_enough }
  } by {
    real_fault_is_in_each_finding(fault, netlist, test)
  }
}

// A board with just one fault has just one finding, since each net that misread reads alike.
proof fn real_fault_is_in_each_finding(fault: Fault, netlist: Netlist, test: BoardTest) {
  require test.captures.size == netlist.nets.size

  spec diagnosis = diagnose(netlist, test)
  claim every finding in diagnosis.findings {
    if would_give_captures(fault, netlist, test) { finding.suspects.has(fault) }
  } by {
    suspect_reads_as_real_fault(finding.suspects[0], fault, netlist, test)
  }
}

proof fn suspect_reads_as_real_fault(
  suspect: Fault,
  fault: Fault,
  netlist: Netlist,
  test: BoardTest,
) {
  require test.captures.size == netlist.nets.size

  spec nets = netlist.nets
  claim if faults.is_suspect(suspect, netlist, test) and would_give_captures(fault, netlist, test) {
    faults.is_suspect(fault, netlist, test)
      and (suspect == fault
        or suspect is :short(a, b)
          and fault is :short(c, d)
          and nets[a].code.bit_and(nets[b].code) == nets[c].code.bit_and(nets[d].code))
  }
}

// Shorts that read alike share a finding. Each open has its own, after the shorts, since one net
// being open casts no doubt on another.
fn findings_of(
  suspects: [Fault],
  misread: [Size],
  netlist: Netlist,
  test: BoardTest,
) -> List<Finding> {
  require test.captures.size == netlist.nets.size
  proved require has_no_repeats(suspects) and has_no_repeats(misread)
  proved require every at: Size { misread.has(at) == is_misread(at, netlist, test) }
  claim every finding in result {
    is_well_grouped(finding, netlist) and has_no_repeats(finding.suspects)
  }

  claim are_apart(result)
  claim every finding in result { is_rightly_marked(finding, netlist, test) }
  claim every fault in suspects { is_listed(fault, result) }
  claim every finding in result {
    every fault in finding.suspects { suspects.has(fault) }
  }

  var shorts = Map<U128, List<Fault>>(), opens = List<Finding>()
  for at, fault in suspects {
    invariant every done in suspects[..at] {
      is_listed(done, opens) or any _, alike in shorts { alike.has(done) }
    }

    invariant every capture, alike in shorts {
      not alike.is_empty() and has_no_repeats(alike) and every short in alike {
        suspects[..at].has(short)
          and short is :short(a, b)
          and a < netlist.nets.size
          and b < netlist.nets.size
          and capture == netlist.nets[a].code.bit_and(netlist.nets[b].code)
      }
    }

    invariant are_apart(opens) and every finding in opens {
      finding.suspects.size == 1
        and finding.capture == patterns.all_ones(netlist.vectors)
        and not finding.is_none_enough
        and every open in finding.suspects { suspects[..at].has(open) and open is :open(_) }
    }

    capture = fault.predicted_capture(netlist)
    match fault {
      :short(_, _) => shorts.get_or_insert(capture, []).push(fault)
      :open(_) => opens.push(Finding { capture, suspects: [fault] })
    }
  }

  misread_as = faults.nets_by_capture(misread, test.captures)
  prove every at, capture in test.captures {
    if is_misread(at, netlist, test) and capture is some(bits) {
      misread_as.has(bits) and misread_as[bits].has(at)
    }
  }

  prove every bits, nets in misread_as {
    every at in nets { is_misread(at, netlist, test) and test.captures[at] == bits }
  }

  shorts.map((capture, alike) => {
    is_one_enough = any_explains(alike, misread_as.get(capture) else [])
    Finding { capture, suspects: alike, is_none_enough: not is_one_enough }
  }) + opens
}

fn any_explains(suspects: [Fault], misread: [Size]) -> Bool {
  proved require has_no_repeats(misread)
  claim result == any fault in suspects { explains(fault, misread) }

  // No fault is on three nets, so a dead board's millions of suspects needn't be tried.
  misread.size <= 2 and suspects.any(fault => fault.touches_all(misread))
}

spec fn explains(fault: Fault, misread: [Size]) -> Bool {
  every net in misread { is_on(net, fault) }
}

fn only_explanation(misread: [Size], suspects: [Fault]) -> Fault? {
  proved require has_no_repeats(suspects)
  claim if result is some(only) {
    suspects.has(only) and every fault in suspects { explains(fault, misread) == (fault == only) }
  }

  claim if result is none {
    every fault in suspects {
      not explains(fault, misread)
        or any other in suspects { other != fault and explains(other, misread) }
    }
  }

  [only] = suspects.filter(fault => fault.touches_all(misread)) else return none
  only
}

fn untouched(nets: [Size], suspects: [Fault]) -> List<Size> {
  claim if is_rising(nets) { is_rising(result) }
  claim every net: Size {
    result.has(net) == (nets.has(net) and not any fault in suspects { is_on(net, fault) })
  }

  var touched = Set<Size>()
  for fault in suspects {
    match fault {
      :short(a, b) => touched.extend([a, b])
      :open(net) => touched.extend([net])
    }
  }

  nets.filter(net => not touched.has(net))
}
