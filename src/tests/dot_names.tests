// Names that begin with a dot, which may be an old board's or a stray file's.
import file_details
import io
import server/scenarios { CommandResult, run_command }
import storage/boards
import storage/stores
import ../main { with_tool }
import ./support/inputs { codes, open_d }
import ./support/station { record_board, refusal, with_store }
import ./support/tampering {
  copy_file, damage_file, damaged_board, expect_damaged, record_old_board, remove_folder,
}

const like_a_save = ".x.0123456789abcdef.saving~"

const dot_names: List<Text> = [
  ".DS_Store",
  "._x",
  "..x",
  ".partial-tree-of-x",
  like_a_save,
  ".y.0123456789abcdef.saving~",
]

fn expect_no_board(name: Str) {
  expect run_command("show s {name}") == refusal("{name} has no captures")
  expect run_command("diagnose s {name}") == refusal("{name} has no captures")
  expect run_command("history s {name}") == refusal("{name} has no captures")
  expect run_command("retest s {name}") == refusal("{name} has no captures")
  result = run_command("record s {name}", input: codes)
  expect result.exit_code == 2 and result.stdout == "" and result.stderr.contains("dot")
}

test "a new board's name can't begin with a dot, and nothing is made for it" with scenarios {
  with_store(() => {
    result = run_command("record s {each(".SN4", like_a_save, ".", "..")}", input: "A 0110\n")
    expect result.exit_code == 2 and result.stdout == "" and result.stderr.contains("dot")
    scenarios.main_host().run_function(() => { expect io.list_names("s") == ["netlist"] })
  })
}

test "a stray .DS_Store isn't a damaged board" with scenarios {
  with_tool(() => {
    scenarios.write_file("s/receipts/.DS_Store", "junk\n")
    expect run_command("load s nets") == CommandResult { stdout: "loaded 4 nets, 4 vectors\n" }
    record_board("B1", codes)
    expect run_command("diagnose s") == CommandResult { stdout: "B1: pass\n" }
  })
}

type Stray = junk | empty | torn_receipt | folder | broken_link | in_both_folders

test "whatever else has a dot name in receipts/, every command passes over it" with scenarios {
  with_store(() => {
    record_board("x", codes)
    name = each(dot_names)
    path = "s/receipts/{name}"
    match each(Stray.all) {
      :junk => scenarios.write_file(path, "junk\n")
      :empty => scenarios.write_file(path, "")
      :torn_receipt => {
        copy_file("s/receipts/x", path)
        damage_file(path, :shortened)
      }
      :folder => scenarios.write_file("{path}/x", "junk\n")
      :broken_link => scenarios.main_host()
        .run_function(() => { file_details.make_symlink("nowhere", "s/receipts/{name}") })
      :in_both_folders => {
        scenarios.write_file(path, "junk\n")
        scenarios.write_file("s/boards/{name}", "junk\n")
      }
    }

    expect_no_board(name)
    scenarios.main_host().run_function(() => { expect boards.names(stores.open("s")) == ["x"] })
    expect run_command("diagnose s") == CommandResult { stdout: "x: pass\n" }
    scenarios.remove_file("s/netlist")
    expect run_command("load s nets").exit_code == 0
  })
}

// A crash can leave a receipt whole, but not yet renamed. A long name is cut to make room.
test "a receipt's unfinished save isn't a lost board" with scenarios {
  with_store(() => {
    name = each("x", "x.1", ".x", "x".repeat(240))
    record_old_board(name, "A 0110\n")
    unfinished = ".{name.first_bytes(222)}.0123456789abcdef.saving~"
    copy_file("s/receipts/{name}", "s/receipts/{unfinished}")
    if each(false, true) { scenarios.remove_file("s/receipts/{name}") }
    expect_no_board(unfinished)

    record_board(name, codes)
    expect run_command("diagnose s") == CommandResult { stdout: "{name}: pass\n" }
  })
}

type Loss = nothing | folder | receipt | soundness_of_receipt

test "whatever dot name a board already has, it works, and its loss is reported" with scenarios {
  with_store(() => {
    // These have no captures to report. The first is named in `like_a_save`.
    record_board("x", "")
    record_board("x2", "")
    name = each(dot_names)
    record_old_board(name, "D 1111\n")

    loss = each(Loss.all)
    match loss {
      :nothing => {}
      :folder => remove_folder("s/boards/{name}")
      :receipt => scenarios.remove_file("s/receipts/{name}")
      :soundness_of_receipt => damage_file("s/receipts/{name}", :shortened)
    }

    if loss is :folder | :soundness_of_receipt {
      expect_damaged(name)
    } else {
      record_board(name, open_d)
      expect run_command("show s {name}") == CommandResult { stdout: open_d }
      expect run_command("diagnose s").stdout.starts_with("{name}: fail, 1 net misread\n")
    }
  })
}

test "a lost board is reported, though it's named like an unfinished save" with scenarios {
  with_store(() => {
    record_old_board(like_a_save, open_d)
    remove_folder("s/boards/{like_a_save}")
    expect_damaged(like_a_save)
  })
}

test "a lost board isn't taken for another board's unfinished save" with scenarios {
  with_store(() => {
    (other, captures) = each(("x", codes), ("x2", open_d))
    record_board(other, captures)
    before = run_command("diagnose s")
    record_old_board(like_a_save, open_d)
    remove_folder("s/boards/{like_a_save}")
    expect run_command("diagnose s")
      == CommandResult { ..damaged_board(like_a_save), stdout: before.stdout }
  })
}
