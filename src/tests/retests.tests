// Starting a board's next test.
import io
import server/scenarios { CommandResult, run_command }
import ./support/inputs { codes, open_d, other_netlists, shorted }
import ./support/station {
  empty_test, record_board, refusal, retest_board, started, stream_board, with_store,
}
import ./support/tampering { damage_file, damaged, log_files, remove_folder, replace_netlist }

test "a retest starts empty whatever the last verdict, and is judged alone" with scenarios {
  with_store(() => {
    _ = run_command("record s B1", input: each(codes, shorted, "A 0110\n", "{codes}D 1111\n"))
    expect run_command("retest s B1") == started("B1", 2)
    expect run_command("diagnose s") == empty_test("B1", 2)

    record_board("B1", codes)
    expect run_command("diagnose s B1") == CommandResult { stdout: "B1: pass (test 2)\n" }
    expect run_command("show s B1") == CommandResult { stdout: codes }
  })
}

test "a retest that's repeated starts no other test until there's a capture" with scenarios {
  with_store(() => {
    record_board("B1", codes)
    for number in 2..=4 {
      expect run_command("retest s B1") == started("B1", number)
      record_board("B1", "")
      expect run_command("record s B1", input: "Z 0000\n").exit_code == 2
      expect run_command("retest s B1") == started("B1", number)
      record_board("B1", "A 0110\n")
    }
  })
}

test "a conflict fails its own test for good, and not the next" with scenarios {
  with_store(() => {
    record_board("B1", open_d)
    retest_board("B1")
    expect run_command("record s B1", input: "{codes}D 1111\n").stderr.contains("retest")
    record_board("B1", codes)
    expect run_command("diagnose s").stdout
      == "B1: fail, readings conflict (test 2)\n  conflict: D later read 1111\n"

    retest_board("B1")
    record_board("B1", codes)
    expect run_command("diagnose s") == CommandResult { stdout: "B1: pass (test 3)\n" }
  })
}

test "SN1.2 is a board of its own, and not SN1's second test" with scenarios {
  with_store(() => {
    record_board("SN1", open_d)
    record_board("SN1.2", codes)
    expect run_command("retest s SN1") == started("SN1", 2)
    expect run_command("diagnose s").stdout == empty_test("SN1", 2).stdout + "SN1.2: pass\n"
  })
}

// Returns the name of each file and folder in the store, with what's in it.
fn store_contents() -> List<(Text, List<u8>?)> {
  var names = List<Text>()
  scenarios.main_host()
    .run_function(() => { names = io.walk("s", _ => true).map(entry => entry.name) })

  names.map(name => (name, scenarios.read_file_bytes("s/{name}")))
}

table Unfit      | message: Str {
  never_recorded | "B1 has no captures"
  sent_nothing   | "B1 has no captures"
  cut_short      | damaged
  lost           | damaged
  other_netlist  | "the board was recorded against a different netlist"
  being_recorded | "another run is recording this board"
}

test "a retest that's refused changes no file" with scenarios {
  with_store(() => {
    unfit = each(Unfit.all)
    if unfit is not :never_recorded | :sent_nothing { _ = stream_board("B1", open_d) }

    // After a power loss, opening the log would repair it.
    if unfit is not :being_recorded { scenarios.power_loss() }
    match unfit {
      :never_recorded | :being_recorded => {}
      :sent_nothing => record_board("B1", "")
      :cut_short => damage_file(log_files[0], :shortened)
      :lost => remove_folder("s/boards/B1")
      :other_netlist => replace_netlist(other_netlists[0])
    }

    before = store_contents()
    expect run_command("retest s B1") == refusal(unfit.message)
    expect store_contents() == before
  })
}

test "a retest on a full disk says that its test wasn't saved" with scenarios {
  with_store(() => {
    record_board("B1", codes)
    scenarios.set_disk_fault(:full)
    result = run_command("retest s B1")
    expect result.exit_code == 2 and result.stdout == ""
    expect result.stderr.contains("the new test couldn't be saved")
    expect run_command("diagnose s") == CommandResult { stdout: "B1: pass\n" }
  })
}

test "whatever fails, a board is never judged by a test before one that was said to start"
    with scenarios {
  with_store(() => {
    record_board("B1", codes)
    was_told = simulate(() => run_command("retest s B1").stdout == started("B1", 2).stdout)

    // The station may run it again, and be told only then.
    is_run_again = each(false, true)
    if is_run_again {
      expect run_command("retest s B1").stdout == started("B1", 2).stdout
    }

    before = run_command("diagnose s")
    scenarios.power_loss()
    expect run_command("diagnose s") == before
    expect before == empty_test("B1", 2)
      or not was_told and not is_run_again and before == CommandResult { stdout: "B1: pass\n" }
  })
}
