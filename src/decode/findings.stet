// Groups a test's suspects by the capture that they'd produce.
pub module

import u128 { U128 }
import ./board_tests { BoardTest }
import ./faults { Fault, explains, has_no_repeats, is_on }
import ./misreads { is_misread }
import ./netlists { Netlist }
import ./patterns

// The suspects that would all produce one capture.
pub data Finding {
  capture: U128,
  suspects: List<Fault>,
  // whether they're shorts, and no one of them is on every net that misread as that capture
  is_none_enough: Bool = false,
}

pub fn Finding.is_ambiguous(self) -> Bool { @suspects.size > 1 }

internal spec fn is_listed(fault: Fault, findings: [Finding]) -> Bool {
  any finding in findings { finding.suspects.has(fault) }
}

// A finding is one open, or shorts whose nets' codes AND to its capture.
internal spec fn is_well_grouped(finding: Finding, netlist: Netlist) -> Bool {
  nets = netlist.nets
  not finding.suspects.is_empty() and every fault in finding.suspects {
    match fault {
      :short(a, b) =>
        a < nets.size and b < nets.size and finding.capture == nets[a].code.bit_and(nets[b].code)
      :open(_) =>
        finding.suspects.size == 1 and finding.capture == patterns.all_ones(netlist.vectors)
    }
  }
}

// No two findings have the same suspect, or shorts that read alike.
internal spec fn are_apart(findings: [Finding]) -> Bool {
  every later in 0..findings.size {
    every earlier in 0..later {
      every a in findings[earlier].suspects {
        every b in findings[later].suspects {
          a != b
            and if a is :short(_, _) and b is :short(_, _) {
              findings[earlier].capture != findings[later].capture
            }
        }
      }
    }
  }
}

// The fault is on every net that misread as this capture.
spec fn is_enough(fault: Fault, capture: U128, netlist: Netlist, test: BoardTest) -> Bool {
  every at in 0..test.captures.size {
    if is_misread(at, netlist, test) and test.captures[at] == capture { is_on(at, fault) }
  }
}

internal spec fn is_rightly_marked(finding: Finding, netlist: Netlist, test: BoardTest) -> Bool {
  finding.is_none_enough == every fault in finding.suspects {
    fault is :short(_, _) and not is_enough(fault, finding.capture, netlist, test)
  }
}

// Shorts that read alike share a finding. Each open has its own, after the shorts, since one net
// being open casts no doubt on another.
internal fn findings_of(
  suspects: [Fault],
  misread: [Size],
  netlist: Netlist,
  test: BoardTest,
) -> List<Finding> {
  require test.captures.size == netlist.nets.size
  proved require has_no_repeats(suspects) and has_no_repeats(misread)
  proved require every at: Size { misread.has(at) == is_misread(at, netlist, test) }
  claim every finding in result {
    is_well_grouped(finding, netlist) and has_no_repeats(finding.suspects)
  }

  claim are_apart(result)
  claim every finding in result { is_rightly_marked(finding, netlist, test) }
  claim every fault in suspects { is_listed(fault, result) }
  claim every finding in result {
    every fault in finding.suspects { suspects.has(fault) }
  }

  var shorts = Map<U128, List<Fault>>(), opens = List<Finding>()
  for at, fault in suspects {
    invariant every done in suspects[..at] {
      is_listed(done, opens) or any _, alike in shorts { alike.has(done) }
    }

    invariant every capture, alike in shorts {
      not alike.is_empty() and has_no_repeats(alike) and every short in alike {
        suspects[..at].has(short)
          and short is :short(a, b)
          and a < netlist.nets.size
          and b < netlist.nets.size
          and capture == netlist.nets[a].code.bit_and(netlist.nets[b].code)
      }
    }

    invariant are_apart(opens) and every finding in opens {
      finding.suspects.size == 1
        and finding.capture == patterns.all_ones(netlist.vectors)
        and not finding.is_none_enough
        and every open in finding.suspects { suspects[..at].has(open) and open is :open(_) }
    }

    capture = fault.predicted_capture(netlist)
    match fault {
      :short(_, _) => shorts.get_or_insert(capture, []).push(fault)
      :open(_) => opens.push(Finding { capture, suspects: [fault] })
    }
  }

  misread_as = faults.nets_by_capture(misread, test.captures)
  prove every at, capture in test.captures {
    if is_misread(at, netlist, test) and capture is some(bits) {
      misread_as.has(bits) and misread_as[bits].has(at)
    }
  }

  prove every bits, nets in misread_as {
    every at in nets { is_misread(at, netlist, test) and test.captures[at] == bits }
  }

  shorts.map((capture, alike) => {
    is_one_enough = any_explains(alike, misread_as.get(capture) else [])
    Finding { capture, suspects: alike, is_none_enough: not is_one_enough }
  }) + opens
}

fn any_explains(suspects: [Fault], misread: [Size]) -> Bool {
  proved require has_no_repeats(misread)
  claim result == any fault in suspects { explains(fault, misread) }

  // No fault is on three nets, so a dead board's millions of suspects needn't be tried.
  misread.size <= 2 and suspects.any(fault => fault.touches_all(misread))
}
