// The command line, and the exit codes.
import cli
import io
import system
import command/commands
import command/messages { Refused }
import storage/stores { StoreError }

// Keeps a board test station's captures, and names the shorts and opens that they point to.
type Command =
  | load(store: cli.File, netlist: cli.File?)  // make a store from lines of NET CODE

Command is cli.Cli

const exit_error: u8 = 2

fn run(command: Command) -> u8 {
  match command {
    :load(store, netlist) => commands.load(store.path(), io.reader_or_stdin(netlist?.path()))
  }

  0
}

fn main() -> u8 {
  command = cli.read<Command>("faultlog") catch e { return cli.report(e) }
  run(command) catch failure {
    message = match failure {
      Refused(e) => e.message
      StoreError(e) => messages.of_store(e)
      io.Error(e) => "{e}"
    }

    io.report(exit_error, "faultlog: {system.unquoted_line(message)}")
  }
}
