// What each subcommand does.
pub module

import io
import system
import decode/faults
import decode/histories { History }
import decode/lots { Lot }
import decode/netlists { Netlist }
import decode/verdicts
import storage/boards
import storage/capture_logs { LogError }
import storage/recording
import storage/stores { Store }
import storage/vouching
import ./lines { BatchReader }
import ./messages { Failure, no_captures, refused_line }
import ./reports

pub table Outcome | exit_code: u8 {
  ok              | 0
  not_passed      | 1
  error           | 2
}

// A board's name is also its folder's.
pub type BoardName = Text
  where is_board_name(it),
    "has to be a printable name for a folder, with no slash, and not just a dot or two"

fn is_board_name(name: Str) -> Bool {
  name is not "" | "." | ".." and not name.has('/') and lines.is_printable(name)
}

pub fn load(folder: Path, take input: io.Reader) {
  netlist = read_netlist(input)
  stores.create(folder, netlist, store => vouching.check_netlist(store))
  nets = netlist.nets.size.with_noun("net", "nets")
  io.write_stdout("loaded {nets}, {netlist.vectors.with_noun("vector", "vectors")}\n")
}

// The first code sets the number of vectors.
fn read_netlist(take input: io.Reader) -> Netlist {
  var netlist: Netlist? = none, number = 0
  while input.read_line() is some(line) {
    number += 1
    entry = (lines.parse(line) catch e { fail refused_line(number, e.message) }) else continue
    var grown = netlist.take() else Netlist.new(entry.pattern.vectors)
    grown.add(entry) catch e { fail refused_line(number, messages.of_net(entry.net, e)) }
    netlist = grown
  }

  netlist else fail Failure { message: "the netlist has no nets" }
}

pub fn record(folder: Path, name: BoardName, take input: io.Reader) {
  var batches = BatchReader.new(input)
  recording.record(
    stores.open(folder),
    name,
    () => batches.next(),
    saved => io.write_stdout(saved.map(entry => "saved {entry.net}\n").join("")),
  )
}

pub fn retest(folder: Path, name: BoardName) {
  started = recording.retest(stores.open(folder), name) catch failure {
    message: Text = match failure {
      LogError(:not_saved) => "the disk didn't confirm the new test, so run `retest` again"
      system.FsError(e) => "the new test couldn't be saved: {e}"
      else => fail failure
    }

    fail Failure { message }
  }

  number = started else fail no_captures(name)
  io.write_stdout("{name}: test {number} started\n")
}

// Shows the latest test unless another's number is given.
pub fn show(folder: Path, name: BoardName, test_number: Int?) {
  store = stores.open(folder)
  tests = boards.read(store, name) else fail no_captures(name)
  number = test_number else tests.latest_number()
  test = tests.get(number) else fail Failure { message: "{name} has no test {number}" }
  entries = test.entries(store.netlist)
  if entries.is_empty() {
    fail Failure { message: "{name} has no captures in test {number}" }
  }

  io.write_stdout(entries.map(entry => lines.format(entry)).join(""))
}

// Reports on the latest test of each named board, or of every board if none is named. If a net is
// named, only what's about it is printed, but every board still counts toward the outcome.
pub fn diagnose(folder: Path, named: [BoardName], net_name: Str?) -> Outcome {
  store = stores.open(folder)
  only_net = net_name.map(net => find_net(store.netlist, net))
  judge_boards(store, named, (name, tests) => {
    io.with_stdout(add => reports.write_latest(name, store.netlist, tests, only_net, add))
  })
}

fn find_net(netlist: Netlist, name: Str) -> Size {
  netlist.find(name) else fail Failure { message: messages.of_unknown_net(name) }
}

pub fn history(folder: Path, name: BoardName) -> Outcome {
  store = stores.open(folder)
  judge_boards(store, [name], (_, tests) => {
    io.with_stdout(add => reports.write_history(name, store.netlist, tests, add))
  })
}

pub fn summary(folder: Path) -> Outcome {
  // A dead board has millions of suspects, and nothing here needs them.
  claim never uses faults.suspects

  store = stores.open(folder)
  var lot = Lot.new(store.netlist)
  outcome = judge_boards(store, [], (_, tests) => lot.add(store.netlist, tests))
  io.write_stdout(reports.of_lot(store.netlist, lot))
  outcome
}

// Gives `report` each named board, or every board if none is named, and judges each by its latest
// test. A board that can't be read doesn't hold back the others.
fn judge_boards<E>(store: Store, named: [BoardName], report: fn(Str, History) fails E) -> Outcome {
  names: List<Text> = if named.is_empty() { boards.names(store) } else { named.map(name => name) }

  var has_error = false, has_all_passed = true
  for name in names {
    found = messages.worded(() => boards.read(store, name)) catch e {
      messages.print_error("{name}: {e.message}")
      has_error = true
      continue
    }

    tests = found else {
      if named.is_empty() { continue }
      messages.print_error(no_captures(name).message)
      has_error = true
      continue
    }

    report(name, tests)
    if verdicts.verdict_of(store.netlist, tests.latest) is not :passed { has_all_passed = false }
  }

  if has_error { :error } else if has_all_passed { :ok } else { :not_passed }
}
