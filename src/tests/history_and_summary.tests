// The reports that look across a board's tests.
import server/scenarios { CommandResult, run_command }
import ../main { with_tool }
import ./support/inputs { codes, crossed_codes, named_codes, open_d, two_codes }
import ./support/station {
  hidden_line, no_boards, record_board, record_tests, refusal, started, with_store,
}
import ./support/tampering { damage_file, damaged_board }

fn record_two_repairs() {
  expect run_command("load s", input: named_codes).stdout == "loaded 4 nets, 4 vectors\n"
  first = run_command("record s SN1", input: "CLK 0010\nRESET 0010\nD0 0010\nD1 1100\nD0 1111\n")
  expect first.exit_code == 2 and first.stderr.contains("retest")
  expect first.stdout == "saved CLK\nsaved RESET\nsaved D0\nsaved D1\n"

  expect run_command("retest s SN1") == started("SN1", 2)
  expect run_command("record s SN1", input: "D1 1111\nD0 0010\nCLK 1111\n")
    == CommandResult { stdout: "saved D1\nsaved D0\nsaved CLK\n" }

  expect run_command("retest s SN1") == started("SN1", 3)
  expect run_command("record s SN1", input: named_codes)
    == CommandResult { stdout: "saved CLK\nsaved RESET\nsaved D0\nsaved D1\n" }
}

test "a board's history has each test's report, and what each repair changed" with scenarios {
  with_tool(() => {
    record_two_repairs()
    report = """
      SN1: fail, 2 nets misread (test 1)
        CLK read 0010, expected 0110
        RESET read 0010, expected 0011
        ambiguous: 3 suspects would each read 0010
          short CLK RESET (most likely: it explains every misread)
          short CLK D0
          short RESET D0
        conflict: D0 later read 1111
      SN1: fail, 2 nets misread, only 3 of 4 nets captured (test 2)
        CLK read 1111, expected 0110
        D1 read 1111, expected 1100
        suspect: open CLK
        suspect: open D1
        newly misread: D1
      SN1: pass (test 3)
        cleared: CLK
        cleared: RESET
        cleared: D1
      """
    expect run_command("history s SN1") == CommandResult { stdout: "{report}\n" }
    expect run_command("diagnose s SN1") == CommandResult { stdout: "SN1: pass (test 3)\n" }
  })
}

test "history clears a net that conflicted only in the test that really clears it" with scenarios {
  with_store(netlist: two_codes, () => {
    record_tests("B1", ["CLK 0110\nD1 1111\n", "{two_codes}D1 1111\n", two_codes])
    report = """
      B1: fail, 1 net misread (test 1)
        D1 read 1111, expected 1100
        suspect: open D1
      B1: fail, readings conflict (test 2)
        conflict: D1 later read 1111
      B1: pass (test 3)
        cleared: D1
      """
    expect run_command("history s B1") == CommandResult { stdout: "{report}\n" }
  })
}

test "a board with two shorts is mended over three tests, despite a bad line and a conflict"
    with scenarios {
  with_tool(() => {
    with_crlf = crossed_codes.replace("\n", "\r\n")
    expect run_command("load s", input: "# codes\r\n{with_crlf}")
      == CommandResult { stdout: "loaded 4 nets, 4 vectors\n" }
    record_board("X", "A 0000\nB 0000\nC 0000\nD 0000\n")

    expect run_command("retest s X") == started("X", 2)
    expect run_command("record s X", input: "D 0101\n# again\rC 1111\r\nB 0011\n")
      == CommandResult { ..refusal("line 2: {hidden_line}"), stdout: "saved D\n" }
    second = run_command("record s X", input: "A 1100\nB 0011\nA 1111\n")
    expect second.exit_code == 2 and second.stdout == "saved A\nsaved B\n"
    expect second.stderr.contains("retest")

    expect run_command("retest s X") == started("X", 3)
    expect run_command("record s X", input: "# mended\r \r\n{with_crlf}")
      == CommandResult { stdout: "saved A\nsaved B\nsaved C\nsaved D\n" }
    report = """
      X: fail, 4 nets misread (test 1)
        A read 0000, expected 1100
        B read 0000, expected 0011
        C read 0000, expected 1010
        D read 0000, expected 0101
        ambiguous: 2 suspects would each read 0000 (none is enough alone)
          short A B
          short C D
      X: fail, readings conflict, only 3 of 4 nets captured (test 2)
        conflict: A later read 1111
        cleared: B
        cleared: D
      X: pass (test 3)
        cleared: A
        cleared: C
      """
    expect run_command("history s X") == CommandResult { stdout: "{report}\n" }
  })
}

test "a summary counts a board once for each net that ever misread on it" with scenarios {
  with_tool(() => {
    record_two_repairs()
    report = """
      1 board: 0 pass, 1 pass after failing, 0 fail, 0 incomplete
        CLK misread on 1 board
        RESET misread on 1 board
        D1 misread on 1 board
      """
    expect run_command("summary s") == CommandResult { stdout: "{report}\n" }
  })
}

test "a summary goes by each board's latest test, and puts the worst net first" with scenarios {
  with_store(() => {
    expect run_command("summary s") == CommandResult { stdout: no_boards }

    record_tests("good", [codes])
    record_tests("was-incomplete", ["A 0110\n", codes])
    record_tests("had-conflict", ["{codes}B 1111\n", "A 0110\n", codes])
    record_tests("went-bad", [codes, open_d])
    record_tests("waiting", ["A 0000\nD 0000\n", ""])
    record_tests("never-captured", [""])
    report = """
      5 boards: 2 pass, 1 pass after failing, 1 fail, 1 incomplete
        D misread on 2 boards
        A misread on 1 board
      """
    expect run_command("summary s") == CommandResult { exit_code: 1, stdout: "{report}\n" }

    record_tests("damaged", ["B 1111\nD 1111\n", codes])
    damage_file("s/boards/damaged/captures.0", :shortened)
    expect run_command("summary s")
      == CommandResult { ..damaged_board("damaged"), stdout: "{report}\n" }
  })
}

test "a board that's waiting for its retest keeps its misreads, even on a net named #RESET"
    with scenarios {
  with_tool(() => {
    scenarios.write_file("nets.txt", "# codes\nCLK 0110\n#RESET 0011\n\nD0\t0010\nD1 1100")
    expect run_command("load s nets.txt") == CommandResult { stdout: "loaded 4 nets, 4 vectors\n" }
    expect run_command("load s", input: "#RESET 0011\nCLK 0110\nD0 0010\nD1 1100\n")
      == refusal("this store has a different netlist, so load this one into a new store")

    first =
      run_command("record s SN1", input: "D1 1111\nCLK 0010\n#RESET 0010\nD0 0010\nCLK 0010\n")
    expect first.exit_code == 0
    expect first.stdout == "saved D1\nsaved CLK\nsaved #RESET\nsaved D0\nsaved CLK\n"
    about_d0 = """
      SN1: fail, 3 nets misread
        ambiguous: 3 suspects would each read 0010
          short CLK #RESET
          short CLK D0
          short #RESET D0
      """
    expect run_command("diagnose s SN9 SN1 --net D0")
      == CommandResult { ..refusal("SN9 has no captures"), stdout: "{about_d0}\n" }

    expect run_command("retest s SN1") == started("SN1", 2)
    expect run_command("record s SN1", input: "# nothing yet\n") == CommandResult {}
    expect run_command("show s SN1 --test 1")
      == CommandResult { stdout: "CLK 0010\n#RESET 0010\nD0 0010\nD1 1111\n" }
    report = """
      1 board: 0 pass, 0 pass after failing, 0 fail, 1 incomplete
        CLK misread on 1 board
        #RESET misread on 1 board
        D1 misread on 1 board
      """
    expect run_command("summary s") == CommandResult { exit_code: 1, stdout: "{report}\n" }
  })
}
