// Cuts a diagnosis down to one net, for `diagnose --net`.
pub module

import ./board_tests { BoardTest }
import ./diagnoses { Diagnosis, diagnose }
import ./faults { Fault, is_on, would_give_captures }
import ./findings { Finding, is_listed }
import ./misreads { is_misread }
import ./netlists { Netlist }
import ./real_faults { real_fault_is_in_each_finding }

spec fn is_about(net: Int, finding: Finding) -> Bool {
  any fault in finding.suspects { is_on(net, fault) }
}

// Returns the part that's about one net, or none if nothing is. A finding is kept whole or not at
// all, since part of an ambiguous one would hide faults that read alike.
pub fn part_about(net: Size, take diagnosis: Diagnosis, netlist: Netlist) -> Diagnosis? {
  require net < netlist.nets.size

  spec name = netlist.nets[net].name
  claim (result is not none)
    == (diagnosis.misread.has(net)
      or (any finding in diagnosis.findings { is_about(net, finding) })
      or any reading in diagnosis.conflicts { reading.net == name })

  claim if result is some(kept) {
    kept.misread == diagnosis.misread.filter(at => at == net)
      and kept.findings == diagnosis.findings.filter(finding => is_about(net, finding))
      and kept.unexplained == diagnosis.unexplained.filter(at => at == net)
      and kept.conflicts == diagnosis.conflicts.filter(reading => reading.net == name)
      and kept.verdict == diagnosis.verdict
      and kept.most_likely == diagnosis.most_likely
  }

  var part = diagnosis
  part.misread.retain(at => at == net)
  part.findings.retain(finding => finding.suspects.any(fault => fault.touches(net)))
  part.unexplained.retain(at => at == net)
  part.conflicts.retain(reading => reading.net == netlist.nets[net].name)

  // An unexplained net has also misread.
  if part.misread.is_empty() and part.findings.is_empty() and part.conflicts.is_empty() {
    return none
  }

  part
}

// What someone who looks at just one net can rely on, in terms of the board itself.
pub proof fn one_net_is_safe_to_view(net: Size, netlist: Netlist, test: BoardTest) {
  require test.captures.size == netlist.nets.size, net < netlist.nets.size

  spec shown = part_about(net, diagnose(netlist, test), netlist)

  // The net's misread is never left out, and nor is a suspect that's on it.
  claim if is_misread(net, netlist, test) { shown is some(part) and part.misread.has(net) }
  claim every fault: Fault {
    if faults.is_suspect(fault, netlist, test) and is_on(net, fault) {
      shown is some(part) and is_listed(fault, part.findings)
    }
  }

  // If any suspect is shown, then so is a board's one real fault, even if it's on other nets.
  claim every fault: Fault {
    if shown is some(part)
        and not part.findings.is_empty()
        and would_give_captures(fault, netlist, test) {
      is_listed(fault, part.findings)
    }
  } by {
    real_fault_is_in_each_finding(fault, netlist, test)
  }
}
