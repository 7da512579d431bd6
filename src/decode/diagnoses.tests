import u128 { U128 }
import ./board_tests { BoardTest }
import ./faults { Fault }
import ./samples { test_of, entry, netlist_of }

fn diagnosis_of(captures: Str) -> Diagnosis {
  netlist = netlist_of("A=0110 B=0011 C=0010 D=1100")
  diagnose(netlist, test_of(netlist, captures))
}

test "a board passes only once every net has read its code" {
  expect diagnosis_of("A=0110 B=0011 C=0010 D=1100").verdict == :passed
  expect diagnosis_of(each("", "A=0110 B=0011 C=0010")).verdict == :incomplete
  expect diagnosis_of("A=0111").verdict == :failed
}

test "a conflict fails a board that misread nothing" {
  netlist = netlist_of("A=01 B=10")
  var test = test_of(netlist, each("A=01", "A=01 B=10"))
  expect test.add(netlist, entry("A=11")) fails :conflict(_)
  expect verdict_of(netlist, test) == :failed
}

test "shorts that read alike are one ambiguous finding" {
  diagnosis = diagnosis_of("A=0010 B=0010 C=0010 D=1100")
  expect diagnosis.findings
    == [Finding { capture: U128 { low: 2 }, suspects: [:short(0, 1), :short(0, 2), :short(1, 2)] }]
  expect diagnosis.findings[0].is_ambiguous()
  expect diagnosis.most_likely == :short(0, 1)
}

test "no suspect is the most likely if several explain every misread" {
  expect diagnosis_of("A=0010 C=0010").most_likely is none
  expect diagnosis_of("A=0010 B=0010").most_likely == :short(0, 1)
}

fn marks_of(captures: Str) -> List<Bool> {
  netlist = netlist_of("A=1100 B=0011 C=1010 D=0101 E=0000 F=1110")
  diagnose(netlist, test_of(netlist, captures)).findings.map(finding => finding.is_none_enough)
}

test "only the nets that misread as a finding's pattern decide whether one suspect is enough" {
  expect marks_of("A=0000 B=0000 C=1010 D=0101 E=0000 F=0001") == [false]
  expect marks_of("A=0000 B=0000 C=1111 D=1111") == [false, false, false]
  expect marks_of("A=0000 C=0000") == [true]

  // F is in no suspect, but mending one would leave it as it is.
  expect marks_of("A=0000 B=0000 C=1010 D=0101 E=0001 F=0000") == [true]
}

test "two opens aren't ambiguous, and neither explains the board" {
  diagnosis = diagnosis_of("A=1111 B=1111 C=0010 D=0001")
  expect diagnosis.findings.map(finding => finding.suspects) == [[:open(0)], [:open(1)]]
  expect not diagnosis.findings.any(finding => finding.is_ambiguous())
  expect diagnosis.most_likely is none
  expect diagnosis.misread == [0, 1, 3]
  expect diagnosis.unexplained == [3]
}

// With all seven usable codes of three vectors, most shorts alias another net.
test "each single fault, put on a good board, is found and is the most likely" {
  codes = [5, 0, 3, 6, 1, 4, 2]
  netlist = netlist_of(entries_of(codes))
  a = each(0..7)
  b = each(0..7)
  var captures = copy codes
  captures[a] = if a == b { 7 } else { codes[a] & codes[b] }
  captures[b] = captures[a]
  fault: Fault = if a == b { :open(a) } else { :short(min(a, b), max(a, b)) }

  diagnosis = diagnose(netlist, test_of(netlist, entries_of(captures)))
  expect diagnosis.findings.size == 1
  expect diagnosis.findings[0].suspects.count(suspect => suspect == fault) == 1
  expect diagnosis.most_likely == fault and not diagnosis.findings[0].is_none_enough
  expect diagnosis.unexplained.is_empty()
}

fn entries_of(patterns: [Int]) -> Text {
  List.filled_by(patterns.size, net => "N{net}={patterns[net].to_radix(2, 3)}").join(" ")
}
