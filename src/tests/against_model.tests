// Generated boards and runs of commands, compared with the plain model.
import random
import server/scenarios { CommandResult, run_command }
import ./support/inputs { codes }
import ./support/model {
  ModelBoard, and_of, blank_model_test, capture_lines, code_lines, good_net, model_about, model_lot,
  model_report,
}
import ./support/station { record_board, refusal, started, with_store }

// With so few codes and nets, faults often alias each other.
type Code = Int where 0 <= it <= 6

type Slot = Int where 0 <= it <= 6
type Stretch = Int where 1 <= it <= 42
type Harm = short(Slot, Slot) | open(Slot) | reads(Slot, Code) | not_captured(Slot)

// Repeats each of three bits, for patterns of up to 126 vectors.
fn stretched(bits: Int, stretch: Int) -> Text {
  bits.to_radix(2, 3).char_list().map(digit => "{digit}".repeat(stretch)).join("")
}

test "the report matches a plain model" (
  wanted_codes: [Code; 7],
  stretch: Stretch,
  harms: List<Harm>,
) with scenarios {
  var nets = Set.of(wanted_codes).keys().map(code => good_net("N{code}", stretched(code, stretch)))
  count = nets.size
  for harm in harms {
    match harm {
      :short(a, b) => {
        reads = and_of(nets[a % count].code, nets[b % count].code)
        nets[a % count].capture = reads
        nets[b % count].capture = reads
      }
      :open(at) => nets[at % count].capture = stretched(7, stretch)
      :reads(at, bits) => nets[at % count].capture = stretched(bits, stretch)
      :not_captured(at) => nets[at % count].capture = none
    }
  }

  captures = capture_lines(nets)
  with_store(netlist: code_lines(nets), () => {
    record_board("B1", capture_lines(nets.reversed()))
    result = run_command("diagnose s B1")
    if captures.is_empty() {
      expect result == refusal("B1 has no captures")
    } else {
      expect run_command("show s B1").stdout == captures
      expect result == model_report("B1", nets)
      for net in nets {
        expect run_command("diagnose s B1 --net {net.name}")
          == model_about(net.name, model_report("B1", nets))
      }
    }
  })
}

// A bridge's nets all read the AND of their codes. One other net is given each kind of reading.
test "whatever nets are bridged, the report says whether one repair could do" (
  bridged: [Slot; 4],
  other: Slot,
) with scenarios {
  var nets = List.filled_by(7, code => good_net("N{code}", stretched(code, 1)))
  var reads = "111"
  joined = bridged[..each(2, 3, 4)]
  for at in joined { reads = and_of(reads, nets[at].code) }
  for at in joined { nets[at].capture = reads }

  readings: List<Text?> = [nets[other].capture, reads, "111", none]
  nets[other].capture = each(readings)
  with_store(netlist: code_lines(nets), () => {
    record_board("B1", capture_lines(nets))
    expect run_command("diagnose s") == model_report("B1", nets)
  })
}

// Most lines are a net's code. The rest are misreads, or are refused for another reason.
fn draw_line(edit rng: random.Rng) -> Text {
  good = codes.lines()[rng.below(4)]
  match rng.below(12) {
    0 => "{good[..1]} 0000"
    1 => "{good[..1]} 1111"
    2 => "{good}1"
    3 => "{good[..1]} 11x1"
    4 => "Z 1111"
    else => good
  }
}

test "whatever is sent under one name, the report has each reading that differed" (seed: u16)
    with scenarios {
  with_store(() => {
    var rng = random.new(seed), model = blank_model_test()
    first_lines: List<Text> = codes.lines()[..each(1, 4)].map(line => line)
    for run in 0..20 {
      lines = if run == 0 { first_lines } else { List.filled_by(3, _ => draw_line(edit rng)) }
      confirmed = model.record(lines)
      result = run_command("record s B1", input: lines.map(line => "{line}\n").join(""))
      expect result.stdout == confirmed
      expect result.exit_code == if confirmed.count("\n") == lines.size { 0 } else { 2 }

      if rng.below(3) == 0 { scenarios.power_loss() }
      expect run_command("show s B1") == CommandResult { stdout: capture_lines(model.nets) }
      expect run_command("diagnose s") == model_report("B1", model.nets, model.conflicts)
    }
  })
}

fn check_model_retest(edit board: ModelBoard) {
  result = run_command("retest s {board.name}")
  if board.tests[0].is_empty() {
    expect result == refusal("{board.name} has no captures")
    return
  }

  if not board.tests[board.tests.size - 1].is_empty() { board.tests.push(blank_model_test()) }
  expect result == started(board.name, board.tests.size)
}

fn check_model_record(edit board: ModelBoard, lines: [Text]) {
  edit latest = board.tests[board.tests.size - 1]
  expect run_command("record s {board.name}", input: lines.join("\n")).stdout
    == latest.record(lines)
}

fn check_model_reports(all_boards: [ModelBoard]) {
  boards = all_boards.filter(board => not board.tests[0].is_empty())
  lot = model_lot(boards)
  expect run_command("summary s") == lot

  latest = boards.map(board => board.report(board.tests.size - 1, board.tests.size > 1))
  expect run_command("diagnose s")
    == CommandResult { ..lot, stdout: latest.map(report => report.stdout).join("") }
  for net in blank_model_test().nets {
    stdout = latest.map(report => model_about(net.name, report).stdout).join("")
    expect run_command("diagnose s --net {net.name}") == CommandResult { ..lot, stdout }
  }

  for board in boards {
    expect run_command("history s {board.name}") == board.history()
    for at, test in board.tests {
      expect run_command("show s {board.name} --test {at + 1}").stdout == capture_lines(test.nets)
    }
  }
}

test "whatever is recorded and retested, each command matches a plain model" (seed: u16)
    with scenarios {
  with_store(() => {
    var rng = random.new(seed)
    var boards = ["B1", "B2", "B3"].map(name => ModelBoard { name, tests: [blank_model_test()] })
    for step in 1..=30 {
      edit board = boards[rng.below(3)]
      match rng.below(6) {
        0 | 1 => check_model_retest(edit board)
        2 => check_model_record(edit board, codes.lines().map(line => line))
        else => check_model_record(edit board, List.filled_by(3, _ => draw_line(edit rng)))
      }

      if rng.below(4) == 0 { scenarios.power_loss() }
      if step % 6 == 0 { check_model_reports(boards) }
    }
  })
}

// What one test was sent for net A.
table Readings    | lines: List<Text> {
  not_captured    | ["B 0011"]
  good            | ["A 0110"]
  bad             | ["A 1111"]
  good_then_bad   | ["A 0110", "A 1111"]
  bad_then_good   | ["A 1111", "A 0110"]
  beside_conflict | ["A 0110", "B 0011", "B 1111"]
}

test "whatever a net reads over three tests, its history matches the plain model" with scenarios {
  with_store(() => {
    var board = ModelBoard { name: "B1", tests: [blank_model_test()] }
    for at, readings in [each(Readings.all), each(Readings.all), each(Readings.all)] {
      if at > 0 { check_model_retest(edit board) }
      check_model_record(edit board, readings.lines)
    }

    expect run_command("history s B1") == board.history()
    expect run_command("summary s") == model_lot([board])
  })
}
