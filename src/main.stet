// The command line.
import cli
import io
import command/commands { BoardName, Outcome }
import command/messages

// Keeps a board test station's captures, and names the shorts and opens that they point to.
type Command =
  | load(store: cli.File, netlist: cli.File?)  // make a store from lines of NET CODE
  | record(store: cli.File, board: BoardName, captures: cli.File?)  // save lines of NET CAPTURE
  | retest(store: cli.File, board: BoardName)  // start a board's next test
  | show(store: cli.File, board: BoardName, Show)  // print a board's saved captures
  // report on these boards, or on all
  | diagnose(store: cli.File, boards: List<BoardName>, Diagnose)
  | history(store: cli.File, board: BoardName)  // report on each of a board's tests
  | summary(store: cli.File)  // count the boards that pass, and the nets that misread

data Show {
  test_number: Int?,  // show test N, and not the latest
}

data Diagnose {
  net: cli.AnyText?,  // print only what's about this net
}

Command is cli.Cli
Show is cli.Cli { test_number as "--test N" }
Diagnose is cli.Cli { net as "--net NET" }

fn run(command: Command) -> Outcome {
  match command {
    :load(store, netlist) => commands.load(store.path(), io.reader_or_stdin(netlist?.path()))
    :record(store, name, captures) =>
      commands.record(store.path(), name, io.reader_or_stdin(captures?.path()))
    :retest(store, name) => commands.retest(store.path(), name)
    :show(store, name, show) => commands.show(store.path(), name, show.test_number)
    :diagnose(store, names, diagnose) =>
      return commands.diagnose(store.path(), names, diagnose.net?.text())
    :history(store, name) => return commands.history(store.path(), name)
    :summary(store) => return commands.summary(store.path())
  }

  :ok
}

fn main() -> u8 {
  command = cli.read<Command>("faultlog") catch e { return cli.report(e) }
  outcome = messages.worded(() => run(command)) catch failure {
    messages.print_error(failure.message)
    Outcome.error
  }

  outcome.exit_code
}
