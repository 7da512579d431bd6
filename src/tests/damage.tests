// A board's files are changed, cut short, removed or blocked.
import file_details
import io
import server/scenarios { CommandResult, run_command }
import ./support/inputs { codes, open_d, shorted }
import ./support/station { d_conflicts, record_board, retest_board, stream_board, with_store }
import ./support/tampering {
  Damage, FileDamage, contents_of, damage_file, damage_records, damaged, damaged_board,
  expect_damaged, log_files, remove_folder,
}

test "a damaged log is reported, and spares the other boards" (damage: Damage) with scenarios {
  with_store(() => {
    record_board("B1", "A 0010\nB 0010\n")
    record_board("B1", shorted)
    record_board("B2", codes)

    damage_records(damage)
    expect run_command("diagnose s")
      == CommandResult { ..damaged_board("B1"), stdout: "B2: pass\n" }

    retry = run_command("record s B1", input: shorted)
    expect retry.exit_code == 2 and retry.stderr.ends_with("{damaged}\n")
  })
}

test "damage to any mix of a log's files is reported, unless it spares every capture"
    with scenarios {
  with_store(() => {
    // Recovery from a power loss copies the records from captures.0 to captures.1.
    has_recovered = each(false, true)
    if has_recovered {
      _ = stream_board("B1", "A 0110\n")
      scenarios.power_loss()
    }

    station = stream_board("B1", open_d)
    station.close_input()
    expect station.wait_for_exit(1m) == 0
    before = run_command("diagnose s")
    expect before.stdout.contains("suspect: open D")

    damages = [each(FileDamage.all), each(FileDamage.all), each(FileDamage.all)]
    for at, path in log_files { damage_file(path, damages[at]) }
    has_records = damages[if has_recovered { 1 } else { 0 }] is :spared
    has_other_half = damages[if has_recovered { 0 } else { 1 }] is not :removed
    if has_records and has_other_half {
      expect run_command("diagnose s") == before
    } else {
      expect_damaged("B1")
    }
  })
}

type Ending = cut_off_at_once | cut_off_later | bad_line | refused_capture

test "a board whose files are all emptied or lost is reported, however its run ended"
    with scenarios {
  with_store(() => {
    ending = each(Ending.all)
    _ = stream_board("B1", match ending {
      :cut_off_at_once => "D 1111\n"
      :cut_off_later => open_d
      :bad_line => "{open_d}E\n"
      :refused_capture => "{open_d}E 0001\n"
    })

    scenarios.power_loss()
    damage = each(FileDamage.emptied, :removed)
    for path in log_files {
      if scenarios.read_file_bytes(path) is not none { damage_file(path, damage) }
    }

    if each(false, true) { damage_file("s/receipts/B1", :emptied) }
    expect_damaged("B1")
  })
}

test "a log's lost end is noticed after a run that stopped at a bad line" with scenarios {
  with_store(() => {
    expect stream_board("B1", "{open_d}{each("E", "E 0001")}\n").wait_for_exit(1m) == 2
    damage_file("s/boards/B1/captures.0", :shortened)
    damage_file("s/boards/B1/captures.end", :emptied)
    expect_damaged("B1")
  })
}

test "a confirmed capture that's damaged after a power loss is reported" with scenarios {
  with_store(() => {
    expect stream_board("B1", open_d).stdout().ends_with("saved D\n")
    scenarios.power_loss()

    var log = contents_of(log_files[0])
    log[log.find_last('D') else panic("D was captured")] ^= 1
    scenarios.write_file(log_files[0], log)
    expect_damaged("B1")
  })
}

type Stop = input_closed | killed | power_lost
type Skipped = Int where 0 <= it <= 3

test "damage to any confirmed capture is reported, however its run stopped" (
  skipped: Skipped,
  stop: Stop,
  damage: Damage,
) with scenarios {
  with_store(() => {
    station = stream_board("B1", open_d.lines()[skipped..].join("\n"))
    expect station.stdout().ends_with("saved D\n")
    match stop {
      :input_closed => station.close_input()
      :killed => station.signal(:kill)
      :power_lost => scenarios.power_loss()
    }

    expect station.wait_for_exit(1m) is not none
    damage_records(damage)
    expect_damaged("B1")
  })
}

test "damage to a reading that differed is reported" (damage: Damage, loses_note: Bool)
    with scenarios {
  with_store(() => {
    record_board("B1", codes)
    expect run_command("record s B1", input: "D 1111\n").exit_code == 2
    expect run_command("diagnose s").stdout == d_conflicts

    damage_records(damage)
    if loses_note { scenarios.remove_file("s/boards/B1/captures.end") }
    expect_damaged("B1")
  })
}

test "damage to an earlier test makes its board damaged" (damage: Damage) with scenarios {
  with_store(() => {
    record_board("B1", open_d)
    retest_board("B1")
    record_board("B1", "A 0110\n")
    damage_records(damage)
    expect_damaged("B1")
  })
}

test "an empty test whose start is cut off is reported, if the receipt or the log's note is left"
    with scenarios {
  with_store(() => {
    record_board("B1", codes)
    first_test = contents_of(log_files[0])
    retest_board("B1")
    scenarios.write_file(log_files[0], first_test)
    scenarios.remove_file(each("s/receipts/B1", log_files[2]))
    expect run_command("diagnose s") == damaged_board("B1")
    expect_damaged("B1")
  })
}

test "a board whose folder is gone is reported" with scenarios {
  with_store(() => {
    record_board("B1", open_d)
    remove_folder(each("s/boards/B1", "s/boards"))
    expect_damaged("B1")
  })
}

test "a board whose folder is a broken link doesn't hide the others" with scenarios {
  with_store(() => {
    record_board("B1", codes)
    record_board("B2", codes)
    scenarios.main_host().run_function(() => {
      io.remove_tree("s/boards/B1")
      file_details.make_symlink("B1", "s/boards/B1")
    })

    result = run_command("diagnose s")
    expect result.stdout == "B2: pass\n"
    expect result.exit_code == 2 and result.stderr.starts_with("faultlog: B1: ")
  })
}

type Obstacle = link_to_itself | link_to_outside | other_kind

test "whatever takes the place of a board's files, it's named and the others are reported"
    with scenarios {
  with_store(() => {
    record_board("B1", codes)
    record_board("B2", codes)
    record_board("B3", codes)
    places: List<(Path, Path)> = [
      ("s/boards/B2", "B2"),
      ("s/receipts/B2", "B2"),
      ("s/boards/B2/captures.0", "captures.0"),
    ]
    (path, name) = each(places)
    obstacle = each(Obstacle.all)
    scenarios.main_host().run_function(() => {
      was_folder = io.stat(path)?.kind == :folder
      io.rename(path, "/archived")
      match obstacle {
        :link_to_itself => file_details.make_symlink(name, path)
        :link_to_outside => file_details.make_symlink("/archived", path)
        :other_kind if was_folder => io.save(path, "")
        :other_kind => io.make_folders(path)
      }
    })

    result = run_command("diagnose s")
    expect result.stdout == "B1: pass\nB3: pass\n"
    expect result.exit_code == 2 and result.stderr.contains("faultlog: B2: ")
  })
}
