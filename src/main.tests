// These tests run the real main on a simulated machine.
import file_details
import io
import server/scenarios { CommandResult, run_command, start_command }
import ./tests/support/inputs { codes, open_d, shorted }
import ./tests/support/old_stores { Release, with_old_store }
import ./tests/support/station { record_board, refusal, started, with_store }
import ./tests/support/tampering {
  copy_file, damage_file, damaged_board, expect_damaged, log_files, record_old_board, remove_folder,
}

pub fn with_tool(scene: fn()) {
  scenarios.run(main, autostart: false, files: [("nets", codes)], scene)
}

test "a reader that goes away ends the tool with 141" with scenarios {
  with_store(() => {
    record_board("B1", codes)
    process = start_command("diagnose s")
    process.close_output()
    expect process.wait_for_exit(1m) == 141
  })
}

test "a store from the first release is still read and added to" with scenarios {
  with_old_store(:first_release, () => {
    expect run_command("show s B1") == CommandResult { stdout: "A 0010\nB 0010\n" }
    record_board("B1", shorted)
    expect run_command("show s B1") == CommandResult { stdout: shorted }
  })
}

test "a board from the first release keeps a reading that differs" with scenarios {
  with_old_store(:first_release, () => {
    expect run_command("record s B1", input: "A 0110\n").exit_code == 2
    scenarios.power_loss()
    expect run_command("diagnose s").stdout.ends_with("  conflict: A later read 0110\n")
  })
}

test "a first-release board whose files are all emptied is reported" with scenarios {
  with_old_store(:first_release, () => {
    for path in log_files { damage_file(path, :emptied) }
    expect_damaged("B1")
  })
}

const like_a_save = ".x.0123456789abcdef.saving~"

test "a stray .DS_Store isn't a damaged board" with scenarios {
  with_tool(() => {
    scenarios.write_file("s/receipts/.DS_Store", "junk\n")
    expect run_command("load s nets") == CommandResult { stdout: "loaded 4 nets, 4 vectors\n" }
    record_board("B1", codes)
    expect run_command("diagnose s") == CommandResult { stdout: "B1: pass\n" }
  })
}

test "a lost board is reported, though it's named like an unfinished save" with scenarios {
  with_store(() => {
    record_old_board(like_a_save, open_d)
    remove_folder("s/boards/{like_a_save}")
    expect_damaged(like_a_save)
  })
}

const dot_names: List<Text> = [
  ".DS_Store",
  "._x",
  "..x",
  ".partial-tree-of-x",
  like_a_save,
  ".y.0123456789abcdef.saving~",
]

type Stray = junk | empty | torn_receipt | folder | broken_link | in_both_folders

test "whatever else has a dot name in receipts/, every command passes over it" with scenarios {
  with_store(() => {
    record_board("x", codes)
    name = each(dot_names)
    path = "s/receipts/{name}"
    match each(Stray.all) {
      :junk => scenarios.write_file(path, "junk\n")
      :empty => scenarios.write_file(path, "")
      :torn_receipt => {
        copy_file("s/receipts/x", path)
        damage_file(path, :shortened)
      }
      :folder => scenarios.write_file("{path}/x", "junk\n")
      :broken_link => scenarios.main_host()
        .run_function(() => { file_details.make_symlink("nowhere", "s/receipts/{name}") })
      :in_both_folders => {
        scenarios.write_file(path, "junk\n")
        scenarios.write_file("s/boards/{name}", "junk\n")
      }
    }

    expect_no_board(name)
    expect run_command("diagnose s") == CommandResult { stdout: "x: pass\n" }
    scenarios.remove_file("s/netlist")
    expect run_command("load s nets").exit_code == 0
  })
}

fn expect_no_board(name: Str) {
  expect run_command("show s {name}") == refusal("{name} has no captures")
  expect run_command("diagnose s {name}") == refusal("{name} has no captures")
  expect run_command("history s {name}") == refusal("{name} has no captures")
  expect run_command("retest s {name}") == refusal("{name} has no captures")
  result = run_command("record s {name}", input: codes)
  expect result.exit_code == 2 and result.stdout == "" and result.stderr.contains("dot")
}

type Loss = nothing | folder | receipt | soundness_of_receipt

test "whatever dot name a board already has, it works, and its loss is reported" with scenarios {
  with_store(() => {
    // These have no captures to report. The first is named in `like_a_save`.
    record_board("x", "")
    record_board("x2", "")
    name = each(dot_names)
    record_old_board(name, "D 1111\n")

    loss = each(Loss.all)
    match loss {
      :nothing => {}
      :folder => remove_folder("s/boards/{name}")
      :receipt => scenarios.remove_file("s/receipts/{name}")
      :soundness_of_receipt => damage_file("s/receipts/{name}", :shortened)
    }

    if loss is :folder | :soundness_of_receipt {
      expect_damaged(name)
    } else {
      record_board(name, open_d)
      expect run_command("show s {name}") == CommandResult { stdout: open_d }
      expect run_command("diagnose s").stdout.starts_with("{name}: fail, 1 net misread\n")
    }
  })
}

test "a lost board isn't taken for another board's unfinished save" with scenarios {
  with_store(() => {
    (other, captures) = each(("x", codes), ("x2", open_d))
    record_board(other, captures)
    before = run_command("diagnose s")
    record_old_board(like_a_save, open_d)
    remove_folder("s/boards/{like_a_save}")
    expect run_command("diagnose s")
      == CommandResult { ..damaged_board(like_a_save), stdout: before.stdout }
  })
}

// A crash can leave a receipt whole, but not yet renamed. A long name is cut to make room.
test "a receipt's unfinished save isn't a lost board" with scenarios {
  with_store(() => {
    name = each("x", "x.1", ".x", "x".repeat(240))
    record_old_board(name, "A 0110\n")
    unfinished = ".{name.first_bytes(222)}.0123456789abcdef.saving~"
    copy_file("s/receipts/{name}", "s/receipts/{unfinished}")
    if each(false, true) { scenarios.remove_file("s/receipts/{name}") }
    expect_no_board(unfinished)

    record_board(name, codes)
    expect run_command("diagnose s") == CommandResult { stdout: "{name}: pass\n" }
  })
}

test "a new board's name can't begin with a dot, and nothing is made for it" with scenarios {
  with_store(() => {
    result = run_command("record s {each(".SN4", like_a_save, ".", "..")}", input: "A 0110\n")
    expect result.exit_code == 2 and result.stdout == "" and result.stderr.contains("dot")
    scenarios.main_host().run_function(() => { expect io.list_names("s") == ["netlist"] })
  })
}

const old_details =
  "  B read 1111, expected 0011\n  suspect: open B\n  conflict: A later read 0010\n"

test "a store from before retests is still read and added to" with scenarios {
  with_old_store(:before_retests, () => {
    expect run_command("diagnose s").stdout
      == "B1: fail, 1 net misread, only 2 of 4 nets captured\n{old_details}"

    record_board("B1", "C 0010\nD 1100\n")
    expect run_command("diagnose s").stdout == "B1: fail, 1 net misread\n{old_details}"
  })
}

test "a board from an earlier release can be retested, even under a dot name" with scenarios {
  if each(false, true) {
    with_old_store(each(Release.first_release, :before_retests), () => check_retest("B1"))
  } else {
    with_store(() => {
      record_old_board(".B1", open_d)
      check_retest(".B1")
    })
  }
}

fn check_retest(name: Str) {
  expect run_command("retest s {name}") == started(name, 2)
  scenarios.power_loss()
  record_board(name, codes)
  expect run_command("diagnose s") == CommandResult { stdout: "{name}: pass (test 2)\n" }
}

test "whatever fails in a retest, the earlier test is reported as it was" with scenarios {
  with_old_store(:before_retests, () => {
    first = run_command("history s B1").stdout
    expect first == "B1: fail, 1 net misread, only 2 of 4 nets captured (test 1)\n{old_details}"
    simulate(() => {
      if run_command("retest s B1").exit_code == 0 { _ = run_command("record s B1", input: codes) }
    })

    scenarios.power_loss()
    expect run_command("history s B1").stdout.starts_with(first)
    expect run_command("show s B1 --test 1") == CommandResult { stdout: "A 0110\nB 1111\n" }
  })
}

const d1_is_open = "  D1 read 1111, expected 1100\n  suspect: open D1\n"

test "a store from the second release is still read, and renewing its receipts changes no report"
    with scenarios {
  with_old_store(:second_release, () => {
    failure = "fail, 1 net misread\n{d1_is_open}"
    report = CommandResult { exit_code: 1, stdout: "BAD: {failure}GOOD: pass\nKILLED: {failure}" }
    expect run_command("diagnose s") == report

    for name in ["GOOD", "BAD", "KILLED"] {
      expect run_command("record s {name}") == CommandResult {}
    }

    scenarios.power_loss()
    expect run_command("diagnose s") == report
  })
}
