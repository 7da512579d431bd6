// Recording captures, showing them, and keeping the readings that conflict.
import server/scenarios { CommandResult, run_command }
import ./support/inputs { codes, named_codes, shorted, two_codes }
import ./support/station {
  d_conflicts, hidden_line, record_board, refusal, retest_board, with_store,
}

test "captures are confirmed, and shown in the netlist's order" with scenarios {
  with_store(() => {
    first = run_command("record s B1", input: "D 1111\n# A comment\nA 0110")
    expect first.exit_code == 0 and first.stdout == "saved D\nsaved A\n"
    expect run_command("record s B1", input: "A 0110\nB 0000\n")
      == CommandResult { stdout: "saved A\nsaved B\n" }
    expect run_command("show s B1") == CommandResult { stdout: "A 0110\nB 0000\nD 1111\n" }
    expect run_command("show s B2") == refusal("B2 has no captures")
  })
}

test "recording stops at a bad line, and keeps what came before it" with scenarios {
  (line, message) = each(
    ("Z 0000", "Z isn't in the netlist"),
    ("C 001", "C needs 4 bits, one for each vector"),
    ("C 00x0", "line 2: the bits have to be 1 to 128 zeros and ones"),
    ("# again\rC 1111\r", "line 2: {hidden_line}"),
    ("A 1111", "A was already captured as 0110. Use `faultlog retest` to start a new test"),
    ("B 1111", "B was already captured as 0011. Use `faultlog retest` to start a new test"),
  )

  with_store(() => {
    _ = run_command("record s B1", input: "A 0110\n")
    expect run_command("record s B1", input: "B 0011\n{line}\nD 1100\n")
      == CommandResult { ..refusal(message), stdout: "saved B\n" }
    expect run_command("show s B1").stdout == "A 0110\nB 0011\n"
  })
}

test "record refuses captures that a carriage return would hide in a comment" with scenarios {
  with_store(netlist: two_codes, () => {
    record_board("B1", two_codes)
    expect run_command("record s B1", input: "# again\rCLK 0110\rD1 1111\r")
      == refusal("line 1: {hidden_line}")
  })
}

test "a board needs a store, and a name that stays inside it" with scenarios {
  with_store(() => {
    expect run_command("record other B1", input: codes)
      == refusal("no netlist has been loaded into this store")

    result = run_command("record s {each("..", ".", "../B1", "a/b")}", input: codes)
    expect result.exit_code == 2 and result.stderr.contains("a printable name for a folder")
  })
}

test "a full disk confirms nothing, and reports can still be read" with scenarios {
  with_store(() => {
    record_board("B1", codes)
    scenarios.set_disk_fault(:full)
    result = run_command("record s B2", input: codes)
    expect result.exit_code == 2 and result.stdout == ""
    expect run_command("diagnose s") == CommandResult { stdout: "B1: pass\n" }
  })
}

test "show prints the test that's asked for, unless it's empty or doesn't exist" with scenarios {
  with_store(() => {
    expect run_command("show s B1 --test 1") == refusal("B1 has no captures")
    record_board("B1", shorted)
    retest_board("B1")
    record_board("B1", "D 1111\n")
    retest_board("B1")

    expect run_command("show s B1 --test 1") == CommandResult { stdout: shorted }
    expect run_command("show --test 2 s B1") == CommandResult { stdout: "D 1111\n" }
    expect run_command("show s B1 --test 3") == refusal("B1 has no captures in test 3")
    expect run_command("show s B1") == refusal("B1 has no captures in test 3")
    for number in [4, 0, -1, Int.min_value(), Int.max_value()] {
      expect run_command("show s B1 --test {number}") == refusal("B1 has no test {number}")
    }

    expect run_command("show s B1 --test last").exit_code == 2
  })
}

test "a board that passed and then misread fails, and keeps its first captures" with scenarios {
  with_store(netlist: named_codes, () => {
    record_board("SN1", named_codes)
    message = "RESET was already captured as 0011. Use `faultlog retest` to start a new test"
    expect run_command("record s SN1", input: "CLK 0110\nRESET 1111\nD0 1111\n")
      == CommandResult { ..refusal(message), stdout: "saved CLK\n" }

    conflicting = run_command("record s SN3", input: "D1 0000\nD1 1100\nCLK 0110\n")
    expect conflicting.exit_code == 2 and conflicting.stdout == "saved D1\n"
    expect conflicting.stderr.contains("D1")

    expect run_command("show s SN1") == CommandResult { stdout: named_codes }
    report = """
      SN1: fail, readings conflict
        conflict: RESET later read 1111
      SN3: fail, 1 net misread, only 1 of 4 nets captured
        D1 read 0000, expected 1100
        ambiguous: 2 suspects would each read 0000
          short RESET D1 (RESET not captured)
          short D0 D1 (D0 not captured)
        conflict: D1 later read 1100
      """
    expect run_command("diagnose s") == CommandResult { exit_code: 1, stdout: "{report}\n" }
  })
}

test "a half-captured board with a conflict fails, and takes its other nets" with scenarios {
  with_store(() => {
    record_board("B1", "A 0110\n")
    expect run_command("record s B1", input: "A 1111\n").exit_code == 2
    conflict = "  conflict: A later read 1111\n"
    expect run_command("diagnose s").stdout
      == "B1: fail, readings conflict, only 1 of 4 nets captured\n{conflict}"

    record_board("B1", codes)
    expect run_command("diagnose s").stdout == "B1: fail, readings conflict\n{conflict}"
  })
}

test "whatever fails, a board never passes once a reading was said to differ" with scenarios {
  with_store(() => {
    record_board("B1", each(codes, "A 0110\n"))
    was_told = simulate(() => {
      run_command("record s B1", input: "{codes}D 1111\n").stderr.contains("already captured")
    })

    // The station may send the reading again, and be told only then.
    is_sent_again = each(false, true)
    if is_sent_again {
      sent_again = run_command("record s B1", input: "{codes}D 1111\n")
      expect sent_again.stderr.contains("already captured")
    }

    scenarios.power_loss()
    record_board("B1", codes)
    result = run_command("diagnose s")
    expect result == CommandResult { exit_code: 1, stdout: d_conflicts }
      or not was_told and not is_sent_again and result == CommandResult { stdout: "B1: pass\n" }
  })
}
