// A board's diagnosis, its history and the lot's summary, as a technician reads them.
import u128 { U128 }
import decode/board_tests { BoardTest }
import decode/diagnoses { Diagnosis }
import decode/faults { Fault }
import decode/histories { History }
import decode/lots { Lot, Standing }
import decode/netlists { Netlist }
import decode/one_net
import decode/patterns { Pattern }
import decode/repairs { Repairs }

// A board's only test isn't numbered.
internal fn write_latest<E>(
  name: Str,
  netlist: Netlist,
  history: History,
  only_net: Size?,
  add: fn([u8]) fails E,
) {
  number: Size? = if history.earlier.is_empty() { none } else { history.latest_number() }
  write(name, number, netlist, history.latest, only_net, add)
}

internal fn write_history<E>(name: Str, netlist: Netlist, history: History, add: fn([u8]) fails E) {
  var repairs = Repairs.new(netlist)
  for number in 1..=history.latest_number() {
    test = history.get(number) else panic("tests are numbered from 1 to the latest")
    write(name, number, netlist, test, none, add)
    for change in repairs.add(test) {
      label = match change.kind {
        :cleared => "cleared"
        :newly_misread => "newly misread"
      }

      add("  {label}: {netlist.nets[change.net].name}\n")
    }
  }
}

// Passes `add` a line at a time, since a dead board can have millions of suspects. Writes
// nothing if `only_net` is given and the test has nothing about it.
fn write<E>(
  name: Str,
  test_number: Size?,
  netlist: Netlist,
  test: BoardTest,
  only_net: Size?,
  add: fn([u8]) fails E,
) {
  var diagnosis = diagnoses.diagnose(netlist, test)
  ending = test_number.map(number => " (test {number})") else ""

  // This describes the whole test, so it's worded before anything is left out.
  first_line = "{name}: {headline(netlist, test, diagnosis)}{ending}\n"
  if only_net is some(net) {
    diagnosis = one_net.part_about(net, diagnosis, netlist) else return
  }

  add(first_line)
  for at in diagnosis.misread {
    net = netlist.nets[at]
    capture = test.captures[at] else panic("a net that misread was captured")
    add("  {net.name} read {digits(capture, netlist)}, expected {digits(net.code, netlist)}\n")
  }

  for finding in diagnosis.findings {
    if not finding.is_ambiguous() {
      add("  suspect: {describe(finding.suspects[0], netlist, test)}\n")
      continue
    }

    capture = digits(finding.capture, netlist)
    warning = if finding.is_none_enough { " (none is enough alone)" } else { "" }
    add("  ambiguous: {finding.suspects.size} suspects would each read {capture}{warning}\n")
    for fault in finding.suspects {
      note = if diagnosis.most_likely == fault {
        " (most likely: it explains every misread)"
      } else {
        ""
      }

      add("    {describe(fault, netlist, test)}{note}\n")
    }
  }

  for at in diagnosis.unexplained { add("  unexplained: {netlist.nets[at].name}\n") }
  for reading in diagnosis.conflicts {
    add("  conflict: {reading.net} later read {reading.pattern.digits()}\n")
  }
}

fn headline(netlist: Netlist, test: BoardTest, diagnosis: Diagnosis) -> Text {
  captured = test.captured_count
  progress = "{captured} of {netlist.nets.size} nets captured"
  reason = if diagnosis.misread.is_empty() {
    "readings conflict"
  } else {
    "{diagnosis.misread.size.with_noun("net", "nets")} misread"
  }

  match diagnosis.verdict {
    :passed => "pass"
    :incomplete => "incomplete, {progress}"
    :failed if captured < netlist.nets.size => "fail, {reason}, only {progress}"
    :failed => "fail, {reason}"
  }
}

fn describe(fault: Fault, netlist: Netlist, test: BoardTest) -> Text {
  match fault {
    :short(a, b) => {
      var short = "short {netlist.nets[a].name} {netlist.nets[b].name}"
      for net in [a, b] {
        if test.captures[net] is none { short.add(" ({netlist.nets[net].name} not captured)") }
      }

      short
    }
    :open(net) => "open {netlist.nets[net].name}"
  }
}

fn digits(bits: U128, netlist: Netlist) -> Text {
  Pattern { bits, vectors: netlist.vectors }.digits()
}

internal fn of_lot(netlist: Netlist, lot: Lot) -> Text {
  counts = Standing.all.map(standing => {
    "{lot.standings.count(other => other == standing)} {label_of(standing)}"
  })

  var report = "{count_boards(lot.standings.size)}: {counts.join(", ")}\n"
  for at in lot.worst_nets() {
    report.add("  {netlist.nets[at].name} misread on {count_boards(lot.misreads[at])}\n")
  }

  report
}

// `with_noun` would put commas in a large count, and here they separate the counts.
fn count_boards(count: Size) -> Text {
  if count == 1 { "1 board" } else { "{count} boards" }
}

expect count_boards(1200) == "1200 boards"

table label_of(standing: Standing) -> Str {
  :passed               => "pass"
  :passed_after_failing => "pass after failing"
  :failed               => "fail"
  :incomplete           => "incomplete"
}
