// Loading a netlist, and keeping each board to the one that it was recorded against.
import io
import server/scenarios { CommandResult, check_all_or_nothing, check_concurrent, run_command }
import ../main { with_tool }
import ./support/inputs { codes, other_netlists, shorted }
import ./support/old_stores { with_old_store }
import ./support/station {
  empty_test, hidden_line, record_board, refusal, retest_board, with_store,
}
import ./support/tampering { contents_of, replace_netlist }

test "a store takes one netlist, as often as it's given" with scenarios {
  with_tool(() => {
    loaded = CommandResult { stdout: "loaded 4 nets, 4 vectors\n" }
    expect run_command("load s nets") == loaded
    expect run_command("load s", input: "# The same nets\n\n{codes}") == loaded
    expect run_command("load s", input: "{codes}E 0001\n")
      == refusal("this store has a different netlist, so load this one into a new store")
  })
}

test "a bad netlist is refused, and leaves no store" with scenarios {
  with_tool(() => {
    for (input, message) in [
      ("# Nothing\n", "the netlist has no nets"),
      ("A 01\n\nB\n", "line 3: expected a net's name and its bits"),
      ("A 01\nB 010\n", "line 2: B needs 2 bits, one for each vector"),
      ("A 01\nA 10\n", "line 2: A is listed twice"),
      ("A 01\nB 01\n", "line 2: B has the same code as A"),
      ("A 11\n", "line 1: A has a code of all ones, so an open on it would pass"),
    ] {
      expect run_command("load s", input: input) == refusal(message)
    }

    expect run_command("load s missing") == refusal("\"missing\": no such file or folder")
    expect scenarios.read_file_bytes("s/netlist") is none
  })
}

test "load refuses a net that a carriage return would hide in a comment" with scenarios {
  with_tool(() => {
    expect run_command("load s", input: "CLK 0110\n# data\rD1 1100\n")
      == refusal("line 2: {hidden_line}")
    expect scenarios.read_file_bytes("s/netlist") is none
  })
}

test "whatever fails, a netlist is loaded whole or not at all" with scenarios {
  with_tool(() => check_all_or_nothing("load s nets"))
}

test "of two netlists that are loaded at once, one is refused" with scenarios {
  with_tool(() => check_concurrent("load s nets", "load s", second_input: "X 01\n"))
}

const unreadable_netlist = "the store's netlist file is damaged, or faultlog didn't save it. "
  + "Rename it, and load the netlist again"

test "a changed byte in the saved netlist is reported" (position: u8, bit: u8) with scenarios {
  with_tool(() => {
    _ = run_command("load s nets")
    var saved = contents_of("s/netlist")
    saved[Int(position) % saved.size] ^= 1 << (bit % 8)
    scenarios.write_file("s/netlist", saved)
    expect run_command("load s nets") == refusal(unreadable_netlist)
  })
}

test "a user's own file that's called netlist isn't said to need removing" with scenarios {
  with_tool(() => {
    scenarios.write_file("netlist", codes)
    expect run_command("load . netlist") == refusal(unreadable_netlist)

    scenarios.main_host().run_function(() => io.rename("netlist", "netlist.txt"))
    expect run_command("load . netlist.txt").exit_code == 0
  })
}

test "whatever else is at the netlist's name, each command keeps it and says to rename it" (
  contents: List<u8>,
) with scenarios {
  with_tool(() => {
    scenarios.write_file("s/netlist", contents)
    for command in ["load s nets", "record s B1 nets", "show s B1", "diagnose s"] {
      expect run_command(command) == refusal(unreadable_netlist)
      expect scenarios.read_file_bytes("s/netlist") == contents
    }
  })
}

test "a board is never read or recorded against another netlist" with scenarios {
  with_store(() => {
    record_board("B1", "A 0100\n")
    replace_netlist(each(other_netlists))

    message = "the board was recorded against a different netlist"
    expect run_command("diagnose s") == refusal("B1: {message}")
    expect run_command("history s B1") == refusal("B1: {message}")
    expect run_command("show s B1") == refusal(message)
    expect run_command("record s B1", input: "A 0100\n") == refusal(message)
  })
}

test "a store that has lost its netlist takes only the one that its boards had" with scenarios {
  with_store(() => {
    record_board("B1", each("A 0100\n", "A 0110\n", shorted))
    before = run_command("diagnose s")
    scenarios.remove_file("s/netlist")

    for netlist in other_netlists {
      expect run_command("load s", input: netlist)
        == refusal("B1 was recorded against a different netlist, so load this one into a new store")
    }

    expect run_command("diagnose s") == refusal("no netlist has been loaded into this store")
    expect run_command("load s nets").exit_code == 0
    expect run_command("diagnose s") == before
  })
}

test "a board whose latest test is empty still shows which netlist the store had" with scenarios {
  with_store(() => {
    record_board("B1", codes)
    retest_board("B1")
    scenarios.remove_file("s/netlist")
    expect run_command("load s", input: each(other_netlists))
      == refusal("B1 was recorded against a different netlist, so load this one into a new store")
    expect run_command("load s nets").exit_code == 0
    expect run_command("diagnose s") == empty_test("B1", 2)
  })
}

test "a lost netlist is put right, whatever fails or is loaded beside it" with scenarios {
  with_store(() => {
    record_board("B1", shorted)
    scenarios.remove_file("s/netlist")
    if each(false, true) {
      check_all_or_nothing("load s nets", reads: ["diagnose s"])
    } else {
      check_concurrent("load s nets", "load s", second_input: other_netlists[0])
    }
  })
}

test "a store that has lost its netlist and has no captures takes any" with scenarios {
  with_store(() => {
    record_board("B1", "")
    scenarios.remove_file("s/netlist")
    expect run_command("load s", input: "X 01\n").exit_code == 0
  })
}

test "a lost netlist isn't taken on trust if no board can vouch for it" with scenarios {
  with_old_store(:first_release, () => {
    if each(false, true) { scenarios.remove_file("s/boards/B1/captures.0") }
    before = run_command("diagnose s B1")
    scenarios.remove_file("s/netlist")

    result = run_command("load s", input: each(codes, other_netlists[0], "X 01\n"))
    expect result.exit_code == 2 and result.stderr.contains("no board shows which netlist")

    // That message's advice works, and then one new board is enough to vouch for the netlist.
    replace_netlist(codes)
    record_board("B2", codes)
    scenarios.remove_file("s/netlist")
    expect run_command("load s nets").exit_code == 0
    expect run_command("diagnose s B1") == before
  })
}
