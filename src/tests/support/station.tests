// Runs commands on the store `s`, as a station does, and words the answers that tests expect.
import server/scenarios { CommandResult, HostProcess, becomes_true, run_command, start_command }
import ../../main { with_tool }
import ./inputs { codes }

// Runs the scene once the store `s` has been made.
pub fn with_store(netlist: Str = codes, scene: fn()) {
  with_tool(() => {
    expect run_command("load s", input: netlist).exit_code == 0
    scene()
  })
}

pub fn record_board(name: Str, captures: Str) {
  expect run_command("record s {name}", input: captures).exit_code == 0
}

pub fn retest_board(name: Str) { expect run_command("retest s {name}").exit_code == 0 }

// Sends each test's captures, with a retest between them.
pub fn record_tests(name: Str, tests: [Str]) {
  for at, captures in tests {
    if at > 0 { retest_board(name) }
    _ = run_command("record s {name}", input: captures)
  }
}

// Sends each capture as a station does, and waits for it to be confirmed before the next.
pub fn stream_board(name: Str, captures: Str) -> HostProcess {
  station = start_command("record s {name}")
  for sent, line in captures.lines() {
    station.type_text("{line}\n")
    wait_for_confirmations(station, sent + 1)
  }

  station
}

pub fn confirmations(station: HostProcess) -> Size { station.stdout().count("\n") }

// Gives up if the run ends first.
pub fn wait_for_confirmations(station: HostProcess, count: Int) {
  _ = becomes_true(1m, () => confirmations(station) >= count or station.exit_code() is not none)
}

pub fn refusal(message: Str) -> CommandResult {
  CommandResult { exit_code: 2, stderr: "faultlog: {message}\n" }
}

pub fn started(name: Str, number: Int) -> CommandResult {
  CommandResult { stdout: "{name}: test {number} started\n" }
}

pub fn empty_test(name: Str, number: Int) -> CommandResult {
  CommandResult {
    exit_code: 1,
    stdout: "{name}: incomplete, 0 of 4 nets captured (test {number})\n",
  }
}

pub const no_boards = "0 boards: 0 pass, 0 pass after failing, 0 fail, 0 incomplete\n"

pub const hidden_line =
  "a comment can't go on after a carriage return, so end lines with LF or CRLF"

pub const d_conflicts = "B1: fail, readings conflict\n  conflict: D later read 1111\n"
