// What a diagnosis says of a board that has just one real fault. These are proofs, and never run.
pub module

import ./board_tests { BoardTest }
import ./diagnoses { diagnose }
import ./faults { Fault, would_give_captures }
import ./netlists { Netlist }

// If one repair could mend the board, no finding says that none is enough.
pub proof fn one_real_fault_is_enough(fault: Fault, netlist: Netlist, test: BoardTest) {
  require test.captures.size == netlist.nets.size

  spec diagnosis = diagnose(netlist, test)
  claim every finding in diagnosis.findings {
    if would_give_captures(fault, netlist, test) { not finding.is_none_enough }
  } by {
    real_fault_is_in_each_finding(fault, netlist, test)
  }
}

// A board with just one fault has just one finding, since each net that misread reads alike.
internal proof fn real_fault_is_in_each_finding(fault: Fault, netlist: Netlist, test: BoardTest) {
  require test.captures.size == netlist.nets.size

  spec diagnosis = diagnose(netlist, test)
  claim every finding in diagnosis.findings {
    if would_give_captures(fault, netlist, test) { finding.suspects.has(fault) }
  } by {
    suspect_reads_as_real_fault(finding.suspects[0], fault, netlist, test)
  }
}

proof fn suspect_reads_as_real_fault(
  suspect: Fault,
  fault: Fault,
  netlist: Netlist,
  test: BoardTest,
) {
  require test.captures.size == netlist.nets.size

  spec nets = netlist.nets
  claim if faults.is_suspect(suspect, netlist, test) and would_give_captures(fault, netlist, test) {
    faults.is_suspect(fault, netlist, test)
      and (suspect == fault
        or suspect is :short(a, b)
          and fault is :short(c, d)
          and nets[a].code.bit_and(nets[b].code) == nets[c].code.bit_and(nets[d].code))
  }
}
