// The reports and exit codes of `diagnose`.
import server/scenarios { CommandResult, run_command }
import ./support/inputs { codes, crossed_codes, named_codes }
import ./support/station { record_board, refusal, with_store }

test "every board is reported, in order of name" with scenarios {
  with_store(() => {
    expect run_command("diagnose s") == CommandResult {}

    record_board("B5", "A 0100\n")
    record_board("B1", codes)
    record_board("B2", "A 0010\nB 0010\nC 0010\nD 1100\n")
    record_board("B3", "A 0100\nB 1111\nC 1010\nD 0100\n")
    record_board("B4", "A 0110\n")
    record_board("B6", "")
    scenarios.write_file("s/boards/notes.txt", "This isn't a board.")
    report = """
      B1: pass
      B2: fail, 2 nets misread
        A read 0010, expected 0110
        B read 0010, expected 0011
        ambiguous: 3 suspects would each read 0010
          short A B (most likely: it explains every misread)
          short A C
          short B C
      B3: fail, 4 nets misread
        A read 0100, expected 0110
        B read 1111, expected 0011
        C read 1010, expected 0010
        D read 0100, expected 1100
        suspect: short A D
        suspect: open B
        unexplained: C
      B4: incomplete, 1 of 4 nets captured
      B5: fail, 1 net misread, only 1 of 4 nets captured
        A read 0100, expected 0110
        suspect: short A D (D not captured)
      """
    expect run_command("diagnose s") == CommandResult { exit_code: 1, stdout: "{report}\n" }
  })
}

test "a half-captured board names the shorts with nets that weren't captured" with scenarios {
  with_store(netlist: named_codes, () => {
    record_board("SN2", "CLK 0010\nD0 0010\n")
    record_board("SN3", "D1 0000\n")
    record_board("SN4", "D1 0100\n")
    record_board("SN5", "D0 0010\n")
    report = """
      SN2: fail, 1 net misread, only 2 of 4 nets captured
        CLK read 0010, expected 0110
        ambiguous: 2 suspects would each read 0010
          short CLK RESET (RESET not captured)
          short CLK D0
      SN3: fail, 1 net misread, only 1 of 4 nets captured
        D1 read 0000, expected 1100
        ambiguous: 2 suspects would each read 0000
          short RESET D1 (RESET not captured)
          short D0 D1 (D0 not captured)
      SN4: fail, 1 net misread, only 1 of 4 nets captured
        D1 read 0100, expected 1100
        suspect: short CLK D1 (CLK not captured)
      SN5: incomplete, 1 of 4 nets captured
      """
    expect run_command("diagnose s") == CommandResult { exit_code: 1, stdout: "{report}\n" }
  })
}

test "an ambiguous finding says so if no one of its suspects is enough" with scenarios {
  with_store(netlist: crossed_codes, () => {
    record_board("X", "A 0000\nB 0000\nC 0000\nD 0000\n")
    finding = """
        ambiguous: 2 suspects would each read 0000 (none is enough alone)
          short A B
          short C D
      """
    for command in ["diagnose s", "diagnose s --net A", "history s X"] {
      expect run_command(command).stdout.ends_with("\n{finding}\n")
    }
  })
}

test "diagnose exits with 0 only if each board that's named passed" with scenarios {
  with_store(() => {
    record_board("good", codes)
    record_board("half", "A 0110\n")
    expect run_command("diagnose s good") == CommandResult { stdout: "good: pass\n" }
    expect run_command("diagnose s half good").exit_code == 1
    expect run_command("diagnose s typo good")
      == CommandResult { ..refusal("typo has no captures"), stdout: "good: pass\n" }
  })
}
