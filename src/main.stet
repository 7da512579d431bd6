// The command line, and the exit codes.
import cli
import error
import io
import system
import command/commands { BoardName }
import command/messages { Refused }
import storage/capture_logs { LogError }
import storage/stores { StoreError }

// Keeps a board test station's captures, and names the shorts and opens that they point to.
type Command =
  | load(store: cli.File, netlist: cli.File?)  // make a store from lines of NET CODE
  | record(store: cli.File, board: BoardName, captures: cli.File?)  // save lines of NET CAPTURE
  | show(store: cli.File, board: BoardName)  // print a board's saved captures

Command is cli.Cli

const exit_error: u8 = 2

fn run(command: Command) -> u8 {
  match command {
    :load(store, netlist) => commands.load(store.path(), io.reader_or_stdin(netlist?.path()))
    :record(store, board, captures) =>
      commands.record(store.path(), board, io.reader_or_stdin(captures?.path()))
    :show(store, board) => commands.show(store.path(), board)
  }

  0
}

fn main() -> u8 {
  command = cli.read<Command>("faultlog") catch e { return cli.report(e) }
  run(command) catch failure {
    message = match failure {
      Refused(e) => e.message
      StoreError(e) => messages.of_store(e)
      LogError(e) => messages.of_log(e)
      io.Error(e) => "{e}"
      system.FsError(e) => "the captures couldn't be saved: {e}"
      error.Error(e) => e.operator_message()
    }

    io.report(exit_error, "faultlog: {system.unquoted_line(message)}")
  }
}
