// Stores that earlier releases saved still open, and can be added to.
import server/scenarios { CommandResult, run_command }
import ./support/inputs { codes, open_d, shorted }
import ./support/old_stores { Release, with_old_store }
import ./support/station { record_board, started, with_store }
import ./support/tampering { damage_file, expect_damaged, log_files, record_old_board }

test "a store from the first release is still read and added to" with scenarios {
  with_old_store(:first_release, () => {
    expect run_command("show s B1") == CommandResult { stdout: "A 0010\nB 0010\n" }
    record_board("B1", shorted)
    expect run_command("show s B1") == CommandResult { stdout: shorted }
  })
}

test "a board from the first release keeps a reading that differs" with scenarios {
  with_old_store(:first_release, () => {
    expect run_command("record s B1", input: "A 0110\n").exit_code == 2
    scenarios.power_loss()
    expect run_command("diagnose s").stdout.ends_with("  conflict: A later read 0110\n")
  })
}

test "a first-release board whose files are all emptied is reported" with scenarios {
  with_old_store(:first_release, () => {
    for path in log_files { damage_file(path, :emptied) }
    expect_damaged("B1")
  })
}

const d1_is_open = "  D1 read 1111, expected 1100\n  suspect: open D1\n"

test "a store from the second release is still read, and renewing its receipts changes no report"
    with scenarios {
  with_old_store(:second_release, () => {
    failure = "fail, 1 net misread\n{d1_is_open}"
    report = CommandResult { exit_code: 1, stdout: "BAD: {failure}GOOD: pass\nKILLED: {failure}" }
    expect run_command("diagnose s") == report

    for name in ["GOOD", "BAD", "KILLED"] {
      expect run_command("record s {name}") == CommandResult {}
    }

    scenarios.power_loss()
    expect run_command("diagnose s") == report
  })
}

const old_details =
  "  B read 1111, expected 0011\n  suspect: open B\n  conflict: A later read 0010\n"

test "a store from before retests is still read and added to" with scenarios {
  with_old_store(:before_retests, () => {
    expect run_command("diagnose s").stdout
      == "B1: fail, 1 net misread, only 2 of 4 nets captured\n{old_details}"

    record_board("B1", "C 0010\nD 1100\n")
    expect run_command("diagnose s").stdout == "B1: fail, 1 net misread\n{old_details}"
  })
}

fn check_retest(name: Str) {
  expect run_command("retest s {name}") == started(name, 2)
  scenarios.power_loss()
  record_board(name, codes)
  expect run_command("diagnose s") == CommandResult { stdout: "{name}: pass (test 2)\n" }
}

test "a board from an earlier release can be retested, even under a dot name" with scenarios {
  if each(false, true) {
    with_old_store(each(Release.first_release, :before_retests), () => check_retest("B1"))
  } else {
    with_store(() => {
      record_old_board(".B1", open_d)
      check_retest(".B1")
    })
  }
}

test "whatever fails in a retest, the earlier test is reported as it was" with scenarios {
  with_old_store(:before_retests, () => {
    first = run_command("history s B1").stdout
    expect first == "B1: fail, 1 net misread, only 2 of 4 nets captured (test 1)\n{old_details}"
    simulate(() => {
      if run_command("retest s B1").exit_code == 0 { _ = run_command("record s B1", input: codes) }
    })

    scenarios.power_loss()
    expect run_command("history s B1").stdout.starts_with(first)
    expect run_command("show s B1 --test 1") == CommandResult { stdout: "A 0110\nB 1111\n" }
  })
}
