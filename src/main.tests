// These tests run the real main on a simulated machine.
import file_details
import io
import server/scenarios { CommandResult, run_command, start_command }
import ./tests/support/inputs { codes, open_d, shorted, two_codes }
import ./tests/support/old_stores { Release, with_old_store }
import ./tests/support/station {
  no_boards, record_board, refusal, retest_board, started, stream_board, with_store,
}
import ./tests/support/tampering {
  FileDamage, contents_of, copy_file, copy_log, damage_file, damaged, damaged_board, expect_damaged,
  log_files, move_board, record_old_board, remove_folder,
}

pub fn with_tool(scene: fn()) {
  scenarios.run(main, autostart: false, files: [("nets", codes)], scene)
}

test "a reader that goes away ends the tool with 141" with scenarios {
  with_store(() => {
    record_board("B1", codes)
    process = start_command("diagnose s")
    process.close_output()
    expect process.wait_for_exit(1m) == 141
  })
}

test "a bad board doesn't pass on a good board's log" with scenarios {
  with_store(() => {
    record_board("B1", open_d)
    record_board("B2", codes)
    copy_log("B2", "B1")
    expect run_command("diagnose s B1") == damaged_board("B1")
  })
}

type Reading = Int where 0 <= it <= 6

// Records a run for each net that was captured, and returns what `show` should print.
fn record_readings(name: Str, readings: [Reading?]) -> Text {
  var sent = ""
  for at, reading in readings {
    line = "{"ABCD"[at..=at]} {(reading else continue).to_radix(2, 4)}\n"
    record_board(name, line)
    sent.add(line)
  }

  sent
}

// The other log differs at one net, and may be shorter or longer.
test "whatever log is put in a board's folder, the board keeps its captures or is reported" (
  readings: [Reading; 4],
  other_reading: Reading?,
) with scenarios {
  with_store(() => {
    own: List<Reading?> = readings[..each(1, 3, 4)].map(reading => reading)
    var other: List<Reading?> = readings.map(reading => reading)
    other[each(0, 3)] = other_reading

    own_lines = record_readings("B1", own)
    other_lines = record_readings("B2", other)
    copy_log("B2", "B1")

    // A log that only goes on from the board's own is what a crash leaves.
    expect run_command("show s B1")
      == if other_lines.starts_with(own_lines) {
        CommandResult { stdout: other_lines }
      } else {
        refusal(damaged)
      }
  })
}

test "a board that's moved along with its receipt is still read" with scenarios {
  with_store(() => {
    record_board("B1", open_d)
    move_board("B1", "B2")
    expect run_command("show s B2") == CommandResult { stdout: open_d }
  })
}

test "a damaged receipt is reported, and a missing one is made again" with scenarios {
  with_store(() => {
    record_board("B1", open_d)
    before = run_command("diagnose s")
    receipt = scenarios.read_file_bytes("s/receipts/B1")
    damage_file("s/receipts/B1", each(FileDamage.emptied, :shortened, :zeroed))
    expect_damaged("B1")

    scenarios.remove_file("s/receipts/B1")
    expect run_command("diagnose s") == before
    record_board("B1", "A 0110\n")
    expect scenarios.read_file_bytes("s/receipts/B1") == receipt
  })
}

test "a store from the first release is still read and added to" with scenarios {
  with_old_store(:first_release, () => {
    expect run_command("show s B1") == CommandResult { stdout: "A 0010\nB 0010\n" }
    record_board("B1", shorted)
    expect run_command("show s B1") == CommandResult { stdout: shorted }
  })
}

test "a board from the first release keeps a reading that differs" with scenarios {
  with_old_store(:first_release, () => {
    expect run_command("record s B1", input: "A 0110\n").exit_code == 2
    scenarios.power_loss()
    expect run_command("diagnose s").stdout.ends_with("  conflict: A later read 0110\n")
  })
}

test "a receipt with only a number is still checked, and gains a checksum" with scenarios {
  with_old_store(:first_release, () => {
    // The second release saved this, for two captures.
    scenarios.write_file("s/receipts/B1", [0x81, 0x46, 0x26, 0x02, 0x38, 0x1d, 0x66, 0x2d])
    expect run_command("show s B1") == CommandResult { stdout: "A 0010\nB 0010\n" }

    is_sent_again = each(false, true)
    if is_sent_again { record_board("B1", "A 0010\n") }
    record_board("B2", if is_sent_again { "A 0110\nB 0011\n" } else { "A 0010\n" })
    copy_log("B2", "B1")
    expect run_command("show s B1") == refusal(damaged)
  })
}

test "a first-release board whose files are all emptied is reported" with scenarios {
  with_old_store(:first_release, () => {
    for path in log_files { damage_file(path, :emptied) }
    expect_damaged("B1")
  })
}

test "a board doesn't pass on its own log from before a reading differed" with scenarios {
  with_store(() => {
    record_board("B1", codes)
    copy_log("B1", "backup")
    expect run_command("record s B1", input: "D 1111\n").exit_code == 2
    copy_log("backup", "B1")
    expect run_command("diagnose s B1") == damaged_board("B1")
  })
}

const like_a_save = ".x.0123456789abcdef.saving~"

test "a stray .DS_Store isn't a damaged board" with scenarios {
  with_tool(() => {
    scenarios.write_file("s/receipts/.DS_Store", "junk\n")
    expect run_command("load s nets") == CommandResult { stdout: "loaded 4 nets, 4 vectors\n" }
    record_board("B1", codes)
    expect run_command("diagnose s") == CommandResult { stdout: "B1: pass\n" }
  })
}

test "a lost board is reported, though it's named like an unfinished save" with scenarios {
  with_store(() => {
    record_old_board(like_a_save, open_d)
    remove_folder("s/boards/{like_a_save}")
    expect_damaged(like_a_save)
  })
}

const dot_names: List<Text> = [
  ".DS_Store",
  "._x",
  "..x",
  ".partial-tree-of-x",
  like_a_save,
  ".y.0123456789abcdef.saving~",
]

type Stray = junk | empty | torn_receipt | folder | broken_link | in_both_folders

test "whatever else has a dot name in receipts/, every command passes over it" with scenarios {
  with_store(() => {
    record_board("x", codes)
    name = each(dot_names)
    path = "s/receipts/{name}"
    match each(Stray.all) {
      :junk => scenarios.write_file(path, "junk\n")
      :empty => scenarios.write_file(path, "")
      :torn_receipt => {
        copy_file("s/receipts/x", path)
        damage_file(path, :shortened)
      }
      :folder => scenarios.write_file("{path}/x", "junk\n")
      :broken_link => scenarios.main_host()
        .run_function(() => { file_details.make_symlink("nowhere", "s/receipts/{name}") })
      :in_both_folders => {
        scenarios.write_file(path, "junk\n")
        scenarios.write_file("s/boards/{name}", "junk\n")
      }
    }

    expect_no_board(name)
    expect run_command("diagnose s") == CommandResult { stdout: "x: pass\n" }
    scenarios.remove_file("s/netlist")
    expect run_command("load s nets").exit_code == 0
  })
}

fn expect_no_board(name: Str) {
  expect run_command("show s {name}") == refusal("{name} has no captures")
  expect run_command("diagnose s {name}") == refusal("{name} has no captures")
  expect run_command("history s {name}") == refusal("{name} has no captures")
  expect run_command("retest s {name}") == refusal("{name} has no captures")
  result = run_command("record s {name}", input: codes)
  expect result.exit_code == 2 and result.stdout == "" and result.stderr.contains("dot")
}

type Loss = nothing | folder | receipt | soundness_of_receipt

test "whatever dot name a board already has, it works, and its loss is reported" with scenarios {
  with_store(() => {
    // These have no captures to report. The first is named in `like_a_save`.
    record_board("x", "")
    record_board("x2", "")
    name = each(dot_names)
    record_old_board(name, "D 1111\n")

    loss = each(Loss.all)
    match loss {
      :nothing => {}
      :folder => remove_folder("s/boards/{name}")
      :receipt => scenarios.remove_file("s/receipts/{name}")
      :soundness_of_receipt => damage_file("s/receipts/{name}", :shortened)
    }

    if loss is :folder | :soundness_of_receipt {
      expect_damaged(name)
    } else {
      record_board(name, open_d)
      expect run_command("show s {name}") == CommandResult { stdout: open_d }
      expect run_command("diagnose s").stdout.starts_with("{name}: fail, 1 net misread\n")
    }
  })
}

test "a lost board isn't taken for another board's unfinished save" with scenarios {
  with_store(() => {
    (other, captures) = each(("x", codes), ("x2", open_d))
    record_board(other, captures)
    before = run_command("diagnose s")
    record_old_board(like_a_save, open_d)
    remove_folder("s/boards/{like_a_save}")
    expect run_command("diagnose s")
      == CommandResult { ..damaged_board(like_a_save), stdout: before.stdout }
  })
}

// A crash can leave a receipt whole, but not yet renamed. A long name is cut to make room.
test "a receipt's unfinished save isn't a lost board" with scenarios {
  with_store(() => {
    name = each("x", "x.1", ".x", "x".repeat(240))
    record_old_board(name, "A 0110\n")
    unfinished = ".{name.first_bytes(222)}.0123456789abcdef.saving~"
    copy_file("s/receipts/{name}", "s/receipts/{unfinished}")
    if each(false, true) { scenarios.remove_file("s/receipts/{name}") }
    expect_no_board(unfinished)

    record_board(name, codes)
    expect run_command("diagnose s") == CommandResult { stdout: "{name}: pass\n" }
  })
}

test "a new board's name can't begin with a dot, and nothing is made for it" with scenarios {
  with_store(() => {
    result = run_command("record s {each(".SN4", like_a_save, ".", "..")}", input: "A 0110\n")
    expect result.exit_code == 2 and result.stdout == "" and result.stderr.contains("dot")
    scenarios.main_host().run_function(() => { expect io.list_names("s") == ["netlist"] })
  })
}

const old_details =
  "  B read 1111, expected 0011\n  suspect: open B\n  conflict: A later read 0010\n"

test "a store from before retests is still read and added to" with scenarios {
  with_old_store(:before_retests, () => {
    expect run_command("diagnose s").stdout
      == "B1: fail, 1 net misread, only 2 of 4 nets captured\n{old_details}"

    record_board("B1", "C 0010\nD 1100\n")
    expect run_command("diagnose s").stdout == "B1: fail, 1 net misread\n{old_details}"
  })
}

test "a board from an earlier release can be retested, even under a dot name" with scenarios {
  if each(false, true) {
    with_old_store(each(Release.first_release, :before_retests), () => check_retest("B1"))
  } else {
    with_store(() => {
      record_old_board(".B1", open_d)
      check_retest(".B1")
    })
  }
}

fn check_retest(name: Str) {
  expect run_command("retest s {name}") == started(name, 2)
  scenarios.power_loss()
  record_board(name, codes)
  expect run_command("diagnose s") == CommandResult { stdout: "{name}: pass (test 2)\n" }
}

test "whatever fails, a retest that was said to start isn't lost without a report" with scenarios {
  with_store(() => {
    record_board("B1", codes)
    copy_log("B1", "backup")
    was_told = simulate(() => run_command("retest s B1").stdout == started("B1", 2).stdout)
    if not was_told {
      expect run_command("retest s B1").stdout == started("B1", 2).stdout
    }

    scenarios.power_loss()
    copy_log("backup", "B1")
    expect run_command("diagnose s B1") == damaged_board("B1")
  })
}

test "whatever fails, a capture that's confirmed when it's sent again is in the receipt"
    with scenarios {
  with_store(() => {
    record_board("B1", "A 0110\n")
    copy_log("B1", "backup")
    was_told = simulate(() => run_command("record s B1", input: "B 1111\n").stdout == "saved B\n")
    if not was_told { record_board("B1", "B 1111\n") }

    scenarios.power_loss()
    copy_log("backup", "B1")
    expect run_command("diagnose s B1") == damaged_board("B1")
  })
}

test "a retest makes a missing receipt again" with scenarios {
  with_store(() => {
    record_board("B1", codes)
    retest_board("B1")
    receipt = scenarios.read_file_bytes("s/receipts/B1")
    scenarios.remove_file("s/receipts/B1")
    expect run_command("retest s B1") == started("B1", 2)
    expect scenarios.read_file_bytes("s/receipts/B1") == receipt
  })
}

test "whatever fails in a retest, the earlier test is reported as it was" with scenarios {
  with_old_store(:before_retests, () => {
    first = run_command("history s B1").stdout
    expect first == "B1: fail, 1 net misread, only 2 of 4 nets captured (test 1)\n{old_details}"
    simulate(() => {
      if run_command("retest s B1").exit_code == 0 { _ = run_command("record s B1", input: codes) }
    })

    scenarios.power_loss()
    expect run_command("history s B1").stdout.starts_with(first)
    expect run_command("show s B1 --test 1") == CommandResult { stdout: "A 0110\nB 1111\n" }
  })
}

test "record with no captures makes a removed receipt again" with scenarios {
  with_store(netlist: two_codes, () => {
    record_board("GOOD", two_codes)
    record_board("BAD", "CLK 0110\nD1 1111\n")
    scenarios.remove_file("s/receipts/BAD")
    expect run_command("record s BAD", input: each("", "# Nothing more\n")) == CommandResult {}

    copy_log("GOOD", "BAD")
    expect run_command("diagnose s BAD") == damaged_board("BAD")
  })
}

type Past = finished | killed | conflicted | retested
type Weakening = removed | folder_removed | out_of_date | removed_during_run

test "whatever became of its receipt, a board has a full one once record succeeds" with scenarios {
  with_store(() => {
    record_board("B1", "A 0110\n")
    copy_log("B1", "backup")
    copy_file("s/receipts/B1", "old_receipt")
    match each(Past.all) {
      :finished => record_board("B1", open_d)
      :killed => stream_board("B1", open_d).signal(:kill)
      :conflicted => _ = run_command("record s B1", input: "A 1111\n")
      :retested => retest_board("B1")
    }

    before = run_command("history s B1")
    full_receipt = scenarios.read_file_bytes("s/receipts/B1")
    weakening = each(Weakening.all)
    match weakening {
      :removed => scenarios.remove_file("s/receipts/B1")
      :folder_removed => remove_folder("s/receipts")
      :out_of_date => copy_file("old_receipt", "s/receipts/B1")
      :removed_during_run => {}
    }

    // A capture that the latest test already has adds nothing to the log.
    station = start_command("record s B1")
    station.type_text(each("", "\n# Nothing more\r\n", run_command("show s B1").stdout))
    expect station.wait_for_exit(1s) is none
    if weakening is :removed_during_run { scenarios.remove_file("s/receipts/B1") }
    station.close_input()
    expect station.wait_for_exit(1m) == 0

    scenarios.power_loss()
    expect scenarios.read_file_bytes("s/receipts/B1") == full_receipt
    expect run_command("history s B1") == before
    copy_log("backup", "B1")
    expect run_command("diagnose s B1") == damaged_board("B1")
  })
}

test "whatever fails, record with no captures only succeeds once the receipt is safe"
    with scenarios {
  with_store(() => {
    record_board("B1", "A 0110\n")
    copy_log("B1", "backup")
    record_board("B1", open_d)
    before = run_command("diagnose s")
    remove_folder("s/receipts")

    has_succeeded = simulate(() => run_command("record s B1").exit_code == 0)
    if not has_succeeded { record_board("B1", "") }

    scenarios.power_loss()
    expect run_command("diagnose s") == before
    copy_log("backup", "B1")
    expect run_command("diagnose s B1") == damaged_board("B1")
  })
}

// The run before it may have left a capture in the log that's neither durable nor in the receipt.
test "whatever failed before it, record with no captures guards all that the board has"
    with scenarios {
  with_store(() => {
    record_board("B1", "A 0110\n")
    copy_log("B1", "backup")
    simulate(() => { _ = run_command("record s B1", input: "B 1111\n") })
    record_board("B1", "")

    scenarios.power_loss()
    kept = run_command("show s B1")
    copy_log("backup", "B1")
    expect kept == CommandResult { stdout: "A 0110\n" }
      or kept == CommandResult { stdout: "A 0110\nB 1111\n" }
        and run_command("show s B1") == refusal(damaged)
  })
}

test "a board that has never had a capture gets no receipt, and stays unlisted" with scenarios {
  with_store(() => {
    for input in ["", "# Nothing yet\n"] { record_board("B1", input) }
    expect scenarios.read_file_bytes("s/receipts/B1") is none
    expect run_command("diagnose s") == CommandResult {}
    expect run_command("summary s") == CommandResult { stdout: no_boards }
  })
}

const d1_is_open = "  D1 read 1111, expected 1100\n  suspect: open D1\n"

test "a store from the second release is still read, and renewing its receipts changes no report"
    with scenarios {
  with_old_store(:second_release, () => {
    failure = "fail, 1 net misread\n{d1_is_open}"
    report = CommandResult { exit_code: 1, stdout: "BAD: {failure}GOOD: pass\nKILLED: {failure}" }
    expect run_command("diagnose s") == report

    for name in ["GOOD", "BAD", "KILLED"] {
      expect run_command("record s {name}") == CommandResult {}
    }

    scenarios.power_loss()
    expect run_command("diagnose s") == report
  })
}

table Renewal | command: Str | input: Str {
  no_captures | "record"     | ""
  comment     | "record"     | "# Nothing more\n"
  sent_again  | "record"     | "CLK 0110\n"
  retest      | "retest"     | ""
}

test "once its receipt is renewed, a second-release board can't be replaced or cut short"
    with scenarios {
  with_old_store(:second_release, () => {
    name = each("BAD", "KILLED")
    path = "s/boards/{name}/captures.0"
    log = contents_of(path)
    renewal = each(Renewal.all)
    expect run_command("{renewal.command} s {name}", input: renewal.input).exit_code == 0
    scenarios.power_loss()

    if each(false, true) {
      copy_log("GOOD", name)
    } else {
      // Only the receipt is left to show that there was more.
      scenarios.write_file(path, log[..log.find_bytes("D1") else panic("D1 was captured")])
      scenarios.write_file("s/boards/{name}/captures.1", "")
      scenarios.remove_file("s/boards/{name}/captures.end")
    }

    expect run_command("diagnose s {name}") == damaged_board(name)
  })
}
