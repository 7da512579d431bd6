// A plain model of what the commands print. It works on the text of the patterns, and must call
// none of the program's code, or one slip could change both.
import server/scenarios { CommandResult }
import ./inputs { codes }

pub data ModelNet { name: Text, code: Text, capture: Text? }
data ModelFault { kind: Text, nets: List<Text>, reads: Text, note: Text = "" }
pub data ModelTest { nets: List<ModelNet>, conflicts: List<Text> = [] }
pub data ModelBoard { name: Text, tests: List<ModelTest> }

pub fn good_net(name: Str, code: Str) -> ModelNet { ModelNet { name, code, capture: code } }

fn ModelNet.has_misread(self) -> Bool { @capture is not none and @capture != @code }

pub fn code_lines(nets: [ModelNet]) -> Text { nets.map(net => "{net.name} {net.code}\n").join("") }

pub fn capture_lines(nets: [ModelNet]) -> Text {
  nets.filter_map(net => net.capture.map(capture => "{net.name} {capture}\n")).join("")
}

pub fn and_of(a: Str, b: Str) -> Text {
  List.filled_by(a.size, at => if a[at] == '1' and b[at] == '1' { "1" } else { "0" }).join("")
}

// Tries every pair of nets, and then every net.
fn model_suspects(nets: [ModelNet]) -> List<ModelFault> {
  var suspects = List<ModelFault>()
  for at, a in nets {
    for b in nets[at + 1..] {
      reads = and_of(a.code, b.code)
      short = ModelFault { kind: "short", nets: [a.name, b.name], reads }
      if a.capture == reads and b.capture == reads { suspects.push(short) }

      for (one, other) in [(a, b), (b, a)] {
        if one.capture == reads and reads != one.code and other.capture is none {
          suspects.push(ModelFault { ..short, note: " ({other.name} not captured)" })
        }
      }
    }
  }

  for net in nets {
    reads = "1".repeat(net.code.size)
    if net.capture == reads {
      suspects.push(ModelFault { kind: "open", nets: [net.name], reads })
    }
  }

  suspects
}

fn model_headline(misread: Int, has_conflict: Bool, captured: Int, total: Int) -> Text {
  progress = "{captured} of {total} nets captured"
  if misread == 0 and not has_conflict {
    return if captured == total { "pass" } else { "incomplete, {progress}" }
  }

  failure = match misread {
    0 => "fail, readings conflict"
    1 => "fail, 1 net misread"
    else => "fail, {misread} nets misread"
  }

  if captured == total { failure } else { "{failure}, only {progress}" }
}

pub fn model_report(name: Str, nets: [ModelNet], conflicts: [Text] = []) -> CommandResult {
  misread = nets.filter(net => net.has_misread())
  captured = nets.count(net => net.capture is not none)
  headline = model_headline(misread.size, not conflicts.is_empty(), captured, nets.size)
  var details = misread.map(net => "  {net.name} read {net.capture else ""}, expected {net.code}")

  suspects = model_suspects(nets)
  explaining = suspects.filter(fault => misread.all(net => fault.nets.has(net.name)))
  for fault in suspects {
    alike = suspects.filter(
      other => other == fault or fault.kind == "short" and other.reads == fault.reads
    )
    if alike.size == 1 {
      details.push("  suspect: {fault.kind} {fault.nets.join(" ")}{fault.note}")
    } else if alike[0] == fault {
      to_mend = misread.filter(net => net.capture == fault.reads)
      is_one_enough = alike.any(other => to_mend.all(net => other.nets.has(net.name)))
      warning = if is_one_enough { "" } else { " (none is enough alone)" }
      details.push("  ambiguous: {alike.size} suspects would each read {fault.reads}{warning}")
      for other in alike {
        is_likeliest = explaining == [other]
        note = if is_likeliest { " (most likely: it explains every misread)" } else { "" }
        details.push("    short {other.nets.join(" ")}{other.note}{note}")
      }
    }
  }

  for net in misread {
    if not suspects.any(fault => fault.nets.has(net.name)) {
      details.push("  unexplained: {net.name}")
    }
  }

  details.extend(conflicts)
  CommandResult {
    exit_code: if nets.all(net => net.capture == net.code) and conflicts.is_empty() {
      0
    } else {
      1
    },
    stdout: "{name}: {headline}\n" + details.map(line => "{line}\n").join(""),
  }
}

// Cuts one board's report down to what `--net` should print, going by the words in its lines.
pub fn model_about(net: Str, report: CommandResult) -> CommandResult {
  // The suspects of an ambiguous finding stay with its heading.
  var parts = List<Text>()
  for line in report.stdout.lines() {
    if line.starts_with("    ") {
      parts[parts.size - 1].add("{line}\n")
    } else {
      parts.push("{line}\n")
    }
  }

  kept = parts[1..].filter(part => part.words().has(net))
  CommandResult { ..report, stdout: if kept.is_empty() { "" } else { parts[0] + kept.join("") } }
}

pub fn blank_model_test() -> ModelTest {
  ModelTest {
    nets: codes.lines()
      .map(line => { ModelNet { name: line[..1], code: line[2..], capture: none } }),
  }
}

pub fn ModelTest.is_empty(self) -> Bool { @nets.all(net => net.capture is none) }

fn ModelTest.verdict(self) -> Text {
  if not @conflicts.is_empty() or @nets.any(net => net.has_misread()) { return "fail" }
  if @nets.any(net => net.capture is none) { "incomplete" } else { "pass" }
}

// Returns what `record` should print, which stops at the first line that it refuses.
pub fn ModelTest.record(edit self, lines: [Text]) -> Text {
  var confirmed = ""
  for line in lines {
    (name, some(bits)) = line.cut(' ') else break
    at = @nets.find_where(net => net.name == name) else break
    if bits.size != 4 or bits.has('x') { break }
    if @nets[at].capture is some(first) and first != bits {
      @conflicts.push_unique("  conflict: {name} later read {bits}")
      break
    }

    @nets[at].capture = bits
    confirmed.add("saved {name}\n")
  }

  confirmed
}

pub fn ModelBoard.report(self, at: Int, is_numbered: Bool) -> CommandResult {
  plain = model_report(@name, @tests[at].nets, @tests[at].conflicts)
  (first_line, some(rest)) = plain.stdout.cut('\n') else panic("a report has a line")
  if is_numbered {
    CommandResult { ..plain, stdout: "{first_line} (test {at + 1})\n{rest}" }
  } else {
    plain
  }
}

pub fn ModelBoard.history(self) -> CommandResult {
  var stdout = "", exit_code = 0, was_bad = Map<Text, Bool>()
  for at, test in @tests {
    report = @report(at, true)
    stdout.add(report.stdout)
    exit_code = report.exit_code
    for net in test.nets.filter(net => net.capture is not none) {
      is_bad = net.has_misread()
      if not is_bad and test.conflicts.any(line => line.words().has(net.name)) { continue }

      if was_bad.get(net.name) == true and not is_bad { stdout.add("  cleared: {net.name}\n") }
      if was_bad.get(net.name) == false and is_bad { stdout.add("  newly misread: {net.name}\n") }
      was_bad[net.name] = is_bad
    }
  }

  CommandResult { exit_code, stdout }
}

pub fn model_lot(boards: [ModelBoard]) -> CommandResult {
  standings: List<Text> = boards.map(board => {
    verdicts = board.tests.map(test => test.verdict())
    latest = verdicts[verdicts.size - 1]
    if latest == "pass" and verdicts.has("fail") { "pass after failing" } else { latest }
  })

  counts = ["pass", "pass after failing", "fail", "incomplete"].map(
    label => "{standings.count(standing => standing == label)} {label}"
  )
  var stdout = "{boards.size.with_noun("board")}: {counts.join(", ")}\n"
  for count in reverse 1..boards.size + 1 {
    for at, net in blank_model_test().nets {
      if boards.count(board => board.tests.any(test => test.nets[at].has_misread())) == count {
        stdout.add("  {net.name} misread on {count.with_noun("board")}\n")
      }
    }
  }

  has_all_passed = standings.all(standing => standing.starts_with("pass"))
  CommandResult { exit_code: if has_all_passed { 0 } else { 1 }, stdout }
}
