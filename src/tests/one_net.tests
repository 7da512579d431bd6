// Looking at one net, with `diagnose --net`.
import server/scenarios { CommandResult, run_command }
import ../main { with_tool }
import ./support/inputs { codes, open_d, shorted }
import ./support/station { record_board, record_tests, refusal, with_store }
import ./support/tampering { damage_file, damaged_board }

const similar_codes = "CLK 0110\nRESET 0011\nD1 1100\nD10 1001\n-12V 0001\n"

test "--net keeps each board's first line, and what's about that net" with scenarios {
  with_tool(() => {
    expect run_command("load s", input: similar_codes).stdout == "loaded 5 nets, 4 vectors\n"
    record_tests("SN1", ["CLK 0100\nRESET 1111\nD1 0100\nD10 1001\n-12V 0001\nRESET 0011\n"])
    record_tests("SN2", ["CLK 0110\nRESET 0011\nD1 1100\nD10 0001\n-12V 0001\n"])
    record_tests("SN3", ["D10 1111\nD1 1110\nD1 1100\n"])
    report = """
      SN1: fail, 3 nets misread
        D1 read 0100, expected 1100
        suspect: short CLK D1
      SN3: fail, 2 nets misread, only 2 of 5 nets captured
        D1 read 1110, expected 1100
        unexplained: D1
        conflict: D1 later read 1100
      """
    expect run_command("diagnose s --net D1")
      == CommandResult { exit_code: 1, stdout: "{report}\n" }
    expect run_command("diagnose s SN2 SN1 --net -12V") == CommandResult {
      exit_code: 1,
      stdout: "SN2: fail, 1 net misread\n  suspect: short D10 -12V\n",
    }

    expect run_command("diagnose s SN2 SN3 --net CLK") == CommandResult { exit_code: 1 }
    for name in ["d1", "D", "D1*", "-5V"] {
      expect run_command("diagnose s --net '{name}'") == refusal("{name} isn't in the netlist")
    }
  })
}

test "--net keeps an ambiguous finding whole if any of its suspects names the net" with scenarios {
  with_store(() => {
    record_board("B1", shorted)
    report = """
      B1: fail, 2 nets misread
        ambiguous: 3 suspects would each read 0010
          short A B (most likely: it explains every misread)
          short A C
          short B C
      """
    expect run_command("diagnose s --net C") == CommandResult { exit_code: 1, stdout: "{report}\n" }
    expect run_command("diagnose s --net D") == CommandResult { exit_code: 1 }
  })
}

test "--net goes by the latest test, even for a net that wasn't captured" with scenarios {
  with_store(() => {
    record_tests("repaired", [open_d, codes])
    record_tests("half", [codes, "A 0100\n"])
    record_tests("unsteady", ["{codes}D 1111\n"])
    report = """
      unsteady: fail, readings conflict
        conflict: D later read 1111
      half: fail, 1 net misread, only 1 of 4 nets captured (test 2)
        suspect: short A D (D not captured)
      """
    expect run_command("diagnose s unsteady repaired half --net D")
      == CommandResult { exit_code: 1, stdout: "{report}\n" }
    expect run_command("diagnose s repaired --net D") == CommandResult {}
  })
}

test "--net still reports a board that can't be read, unless the net is unknown" with scenarios {
  with_store(() => {
    expect run_command("diagnose s --net Z") == refusal("Z isn't in the netlist")

    record_board("B1", codes)
    record_board("B2", open_d)
    damage_file("s/boards/B1/captures.0", :shortened)
    expect run_command("diagnose s --net D") == CommandResult {
      ..damaged_board("B1"),
      stdout: "B2: fail, 1 net misread\n  D read 1111, expected 1100\n  suspect: open D\n",
    }

    expect run_command("diagnose s typo B2 --net A") == refusal("typo has no captures")
    expect run_command("diagnose s --net Z") == refusal("Z isn't in the netlist")
  })
}

test "--net takes any net's name, even one that looks like an option" with scenarios {
  net = each("-VCC", "--net", "--help", "-h", "--", "-", "#RESET", "A=B", "/bus/D0", "Ω")
  with_store(netlist: "{net} 01\n", () => {
    record_board("B1", "{net} 11\n")
    expected = CommandResult {
      exit_code: 1,
      stdout: "B1: fail, 1 net misread\n  {net} read 11, expected 01\n  suspect: open {net}\n",
    }

    expect run_command("diagnose s --net '{net}'") == expected
    expect run_command("diagnose --net '{net}' s B1") == expected
    expect run_command("diagnose s '--net={net}' B1") == expected
  })
}

test "only diagnose takes --net, and it needs a name" with scenarios {
  with_store(() => {
    record_board("B1", codes)
    for command in [
      "load s", "record s B1", "retest s B1", "show s B1", "history s B1", "summary s",
    ] {
      result = run_command("{command} --net A", input: codes)
      expect result.exit_code == 2 and result.stdout == ""
      expect result.stderr.contains("unknown option --net")
    }

    result = run_command("diagnose s --net")
    expect result.exit_code == 2 and result.stdout == ""
    expect result.stderr.contains("--net needs a value")
  })
}
