// These tests run the real main on a simulated machine.
import server/scenarios { CommandResult, check_all_or_nothing, check_concurrent, run_command }

const codes = "A 0110\nB 0011\nC 0010\nD 1100\n"

fn with_tool(scene: fn()) {
  scenarios.run(main, autostart: false, files: [("nets", codes)], scene)
}

fn refusal(message: Str) -> CommandResult {
  CommandResult { exit_code: 2, stderr: "faultlog: {message}\n" }
}

test "a store takes one netlist, as often as it's given" with scenarios {
  with_tool(() => {
    loaded = CommandResult { stdout: "loaded 4 nets, 4 vectors\n" }
    expect run_command("load s nets") == loaded
    expect run_command("load s", input: "# The same nets\n\n{codes}") == loaded
    expect run_command("load s", input: "{codes}E 0001\n")
      == refusal("this store has a different netlist, so load this one into a new store")
  })
}

test "a bad netlist is refused, and leaves no store" with scenarios {
  with_tool(() => {
    for (input, message) in [
      ("# Nothing\n", "the netlist has no nets"),
      ("A 01\n\nB\n", "line 3: expected a net's name and its bits"),
      ("A 01\nB 010\n", "line 2: B needs 2 bits, one for each vector"),
      ("A 01\nA 10\n", "line 2: A is listed twice"),
      ("A 01\nB 01\n", "line 2: B has the same code as A"),
      ("A 11\n", "line 1: A has a code of all ones, so an open on it would pass"),
    ] {
      expect run_command("load s", input: input) == refusal(message)
    }

    expect run_command("load s missing") == refusal("\"missing\": no such file or folder")
    expect scenarios.read_file_bytes("s/netlist") is none
  })
}

test "a changed byte in the saved netlist is reported" (position: u8, bit: u8) with scenarios {
  with_tool(() => {
    _ = run_command("load s nets")
    var saved = scenarios.read_file_bytes("s/netlist") else panic("it was loaded")
    saved[Int(position) % saved.size] ^= 1 << (bit % 8)
    scenarios.write_file("s/netlist", saved)
    expect run_command("load s nets")
      == refusal("the store's netlist is damaged. Remove that file, and load it again")
  })
}

test "whatever fails, a netlist is loaded whole or not at all" with scenarios {
  with_tool(() => check_all_or_nothing("load s nets"))
}

test "of two netlists that are loaded at once, one is refused" with scenarios {
  with_tool(() => check_concurrent("load s nets", "load s", second_input: "X 01\n"))
}
