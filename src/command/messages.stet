// How the lower layers' failures are worded for the user.
pub module

import error
import io
import system
import decode/board_tests { CaptureRefusal }
import decode/netlists { NetRefusal }
import storage/capture_logs { LogError }
import storage/stores { StoreError }

pub data Failure { message: Text }

// Runs `work`, and turns each way that it can fail into a Failure.
pub fn worded<T>(
  work: fn() -> T fails Failure | StoreError | LogError | io.Error | system.FsError | error.Error,
) -> T {
  work() catch failure {
    message = match failure {
      Failure(e) => e.message
      StoreError(e) => of_store(e)
      LogError(e) => of_log(e)
      io.Error(e) => "{e}"
      system.FsError(e) => "the captures couldn't be saved: {e}"
      error.Error(e) => e.operator_message()
    }

    fail Failure { message }
  }
}

pub fn print_error(message: Str) { Log.line("faultlog: {system.unquoted_line(message)}") }

internal fn refused_line(number: Int, reason: Str) -> Failure {
  Failure { message: "line {number}: {reason}" }
}

internal fn no_captures(name: Str) -> Failure { Failure { message: "{name} has no captures" } }

internal fn of_net(net: Str, refusal: NetRefusal) -> Text {
  match refusal {
    :wrong_length(expected) => of_wrong_length(net, expected)
    :same_name => "{net} is listed twice"
    :same_code(other) => "{net} has the same code as {other}"
    :all_ones => "{net} has a code of all ones, so an open on it would pass"
  }
}

fn of_capture(net: Str, refusal: CaptureRefusal) -> Text {
  match refusal {
    :unknown_net => of_unknown_net(net)
    :wrong_length(expected) => of_wrong_length(net, expected)
    :conflict(saved) =>
      "{net} was already captured as {saved.digits()}. Use `faultlog retest` to start a new test"
  }
}

internal fn of_unknown_net(net: Str) -> Text { "{net} isn't in the netlist" }

fn of_wrong_length(net: Str, expected: Int) -> Text {
  "{net} needs {expected.with_noun("bit", "bits")}, one for each vector"
}

fn of_log(failure: LogError) -> Text {
  match failure {
    :refused(net, refusal) => of_capture(net, refusal)
    :dot_name => "a new board's name can't begin with a dot"
    :damaged => "the board's captures are damaged"
    :other_netlist => "the board was recorded against a different netlist"
    :busy => "another run is recording this board"
    :not_saved => "the disk didn't confirm the last captures, so send them again"
  }
}

fn of_store(failure: StoreError) -> Text {
  match failure {
    :no_netlist => "no netlist has been loaded into this store"
    :other_netlist => "this store has a different netlist, so load this one into a new store"
    :damaged_netlist => "the store's netlist file is damaged, or faultlog didn't save it. "
      + "Rename it, and load the netlist again"
    :board_has_other_netlist(name) =>
      "{name} was recorded against a different netlist, so load this one into a new store"
    :unknown_netlist => "no board shows which netlist this store had. If you're sure of this one, "
      + "load it into a new store, and copy that store's netlist file here"
  }
}
