// A board's receipt shows when its log has been replaced or put back, and can be renewed.
import server/scenarios { CommandResult, run_command, start_command }
import ./support/inputs { codes, open_d, two_codes }
import ./support/old_stores { with_old_store }
import ./support/station {
  no_boards, record_board, refusal, retest_board, started, stream_board, with_store,
}
import ./support/tampering {
  FileDamage, contents_of, copy_file, copy_log, damage_file, damaged, damaged_board, expect_damaged,
  move_board, remove_folder,
}

test "a bad board doesn't pass on a good board's log" with scenarios {
  with_store(() => {
    record_board("B1", open_d)
    record_board("B2", codes)
    copy_log("B2", "B1")
    expect run_command("diagnose s B1") == damaged_board("B1")
  })
}

test "a board doesn't pass on its own log from before a reading differed" with scenarios {
  with_store(() => {
    record_board("B1", codes)
    copy_log("B1", "backup")
    expect run_command("record s B1", input: "D 1111\n").exit_code == 2
    copy_log("backup", "B1")
    expect run_command("diagnose s B1") == damaged_board("B1")
  })
}

type Reading = Int where 0 <= it <= 6

// Records a run for each net that was captured, and returns what `show` should print.
fn record_readings(name: Str, readings: [Reading?]) -> Text {
  var sent = ""
  for at, reading in readings {
    line = "{"ABCD"[at..=at]} {(reading else continue).to_radix(2, 4)}\n"
    record_board(name, line)
    sent.add(line)
  }

  sent
}

// The other log differs at one net, and may be shorter or longer.
test "whatever log is put in a board's folder, the board keeps its captures or is reported" (
  readings: [Reading; 4],
  other_reading: Reading?,
) with scenarios {
  with_store(() => {
    own: List<Reading?> = readings[..each(1, 3, 4)].map(reading => reading)
    var other: List<Reading?> = readings.map(reading => reading)
    other[each(0, 3)] = other_reading

    own_lines = record_readings("B1", own)
    other_lines = record_readings("B2", other)
    copy_log("B2", "B1")

    // A log that only goes on from the board's own is what a crash leaves.
    expect run_command("show s B1")
      == if other_lines.starts_with(own_lines) {
        CommandResult { stdout: other_lines }
      } else {
        refusal(damaged)
      }
  })
}

test "a board that's moved along with its receipt is still read" with scenarios {
  with_store(() => {
    record_board("B1", open_d)
    move_board("B1", "B2")
    expect run_command("show s B2") == CommandResult { stdout: open_d }
  })
}

test "whatever fails, a retest that was said to start isn't lost without a report" with scenarios {
  with_store(() => {
    record_board("B1", codes)
    copy_log("B1", "backup")
    was_told = simulate(() => run_command("retest s B1").stdout == started("B1", 2).stdout)
    if not was_told {
      expect run_command("retest s B1").stdout == started("B1", 2).stdout
    }

    scenarios.power_loss()
    copy_log("backup", "B1")
    expect run_command("diagnose s B1") == damaged_board("B1")
  })
}

test "whatever fails, a capture that's confirmed when it's sent again is in the receipt"
    with scenarios {
  with_store(() => {
    record_board("B1", "A 0110\n")
    copy_log("B1", "backup")
    was_told = simulate(() => run_command("record s B1", input: "B 1111\n").stdout == "saved B\n")
    if not was_told { record_board("B1", "B 1111\n") }

    scenarios.power_loss()
    copy_log("backup", "B1")
    expect run_command("diagnose s B1") == damaged_board("B1")
  })
}

test "a damaged receipt is reported, and a missing one is made again" with scenarios {
  with_store(() => {
    record_board("B1", open_d)
    before = run_command("diagnose s")
    receipt = scenarios.read_file_bytes("s/receipts/B1")
    damage_file("s/receipts/B1", each(FileDamage.emptied, :shortened, :zeroed))
    expect_damaged("B1")

    scenarios.remove_file("s/receipts/B1")
    expect run_command("diagnose s") == before
    record_board("B1", "A 0110\n")
    expect scenarios.read_file_bytes("s/receipts/B1") == receipt
  })
}

test "a retest makes a missing receipt again" with scenarios {
  with_store(() => {
    record_board("B1", codes)
    retest_board("B1")
    receipt = scenarios.read_file_bytes("s/receipts/B1")
    scenarios.remove_file("s/receipts/B1")
    expect run_command("retest s B1") == started("B1", 2)
    expect scenarios.read_file_bytes("s/receipts/B1") == receipt
  })
}

test "record with no captures makes a removed receipt again" with scenarios {
  with_store(netlist: two_codes, () => {
    record_board("GOOD", two_codes)
    record_board("BAD", "CLK 0110\nD1 1111\n")
    scenarios.remove_file("s/receipts/BAD")
    expect run_command("record s BAD", input: each("", "# Nothing more\n")) == CommandResult {}

    copy_log("GOOD", "BAD")
    expect run_command("diagnose s BAD") == damaged_board("BAD")
  })
}

type Past = finished | killed | conflicted | retested
type Weakening = removed | folder_removed | out_of_date | removed_during_run

test "whatever became of its receipt, a board has a full one once record succeeds" with scenarios {
  with_store(() => {
    record_board("B1", "A 0110\n")
    copy_log("B1", "backup")
    copy_file("s/receipts/B1", "old_receipt")
    match each(Past.all) {
      :finished => record_board("B1", open_d)
      :killed => stream_board("B1", open_d).signal(:kill)
      :conflicted => _ = run_command("record s B1", input: "A 1111\n")
      :retested => retest_board("B1")
    }

    before = run_command("history s B1")
    full_receipt = scenarios.read_file_bytes("s/receipts/B1")
    weakening = each(Weakening.all)
    match weakening {
      :removed => scenarios.remove_file("s/receipts/B1")
      :folder_removed => remove_folder("s/receipts")
      :out_of_date => copy_file("old_receipt", "s/receipts/B1")
      :removed_during_run => {}
    }

    // A capture that the latest test already has adds nothing to the log.
    station = start_command("record s B1")
    station.type_text(each("", "\n# Nothing more\r\n", run_command("show s B1").stdout))
    expect station.wait_for_exit(1s) is none
    if weakening is :removed_during_run { scenarios.remove_file("s/receipts/B1") }
    station.close_input()
    expect station.wait_for_exit(1m) == 0

    scenarios.power_loss()
    expect scenarios.read_file_bytes("s/receipts/B1") == full_receipt
    expect run_command("history s B1") == before
    copy_log("backup", "B1")
    expect run_command("diagnose s B1") == damaged_board("B1")
  })
}

test "whatever fails, record with no captures only succeeds once the receipt is safe"
    with scenarios {
  with_store(() => {
    record_board("B1", "A 0110\n")
    copy_log("B1", "backup")
    record_board("B1", open_d)
    before = run_command("diagnose s")
    remove_folder("s/receipts")

    has_succeeded = simulate(() => run_command("record s B1").exit_code == 0)
    if not has_succeeded { record_board("B1", "") }

    scenarios.power_loss()
    expect run_command("diagnose s") == before
    copy_log("backup", "B1")
    expect run_command("diagnose s B1") == damaged_board("B1")
  })
}

// The run before it may have left a capture in the log that's neither durable nor in the receipt.
test "whatever failed before it, record with no captures guards all that the board has"
    with scenarios {
  with_store(() => {
    record_board("B1", "A 0110\n")
    copy_log("B1", "backup")
    simulate(() => { _ = run_command("record s B1", input: "B 1111\n") })
    record_board("B1", "")

    scenarios.power_loss()
    kept = run_command("show s B1")
    copy_log("backup", "B1")
    expect kept == CommandResult { stdout: "A 0110\n" }
      or kept == CommandResult { stdout: "A 0110\nB 1111\n" }
        and run_command("show s B1") == refusal(damaged)
  })
}

test "a board that has never had a capture gets no receipt, and stays unlisted" with scenarios {
  with_store(() => {
    for input in ["", "# Nothing yet\n"] { record_board("B1", input) }
    expect scenarios.read_file_bytes("s/receipts/B1") is none
    expect run_command("diagnose s") == CommandResult {}
    expect run_command("summary s") == CommandResult { stdout: no_boards }
  })
}

test "a receipt with only a number is still checked, and gains a checksum" with scenarios {
  with_old_store(:first_release, () => {
    // The second release saved this, for two captures.
    scenarios.write_file("s/receipts/B1", [0x81, 0x46, 0x26, 0x02, 0x38, 0x1d, 0x66, 0x2d])
    expect run_command("show s B1") == CommandResult { stdout: "A 0010\nB 0010\n" }

    is_sent_again = each(false, true)
    if is_sent_again { record_board("B1", "A 0010\n") }
    record_board("B2", if is_sent_again { "A 0110\nB 0011\n" } else { "A 0010\n" })
    copy_log("B2", "B1")
    expect run_command("show s B1") == refusal(damaged)
  })
}

table Renewal | command: Str | input: Str {
  no_captures | "record"     | ""
  comment     | "record"     | "# Nothing more\n"
  sent_again  | "record"     | "CLK 0110\n"
  retest      | "retest"     | ""
}

test "once its receipt is renewed, a second-release board can't be replaced or cut short"
    with scenarios {
  with_old_store(:second_release, () => {
    name = each("BAD", "KILLED")
    path = "s/boards/{name}/captures.0"
    log = contents_of(path)
    renewal = each(Renewal.all)
    expect run_command("{renewal.command} s {name}", input: renewal.input).exit_code == 0
    scenarios.power_loss()

    if each(false, true) {
      copy_log("GOOD", name)
    } else {
      // Only the receipt is left to show that there was more.
      scenarios.write_file(path, log[..log.find_bytes("D1") else panic("D1 was captured")])
      scenarios.write_file("s/boards/{name}/captures.1", "")
      scenarios.remove_file("s/boards/{name}/captures.end")
    }

    expect run_command("diagnose s {name}") == damaged_board(name)
  })
}
