// Changes the store's files behind the program's back, and checks that damage is reported.
import io
import server/scenarios { CommandResult, run_command }
import ./inputs { codes }
import ./station { no_boards, record_board, refusal }

pub const log_files: List<Text> = [
  "s/boards/B1/captures.0",
  "s/boards/B1/captures.1",
  "s/boards/B1/captures.end",
]

pub fn contents_of(path: Str) -> List<u8> {
  scenarios.read_file_bytes(path) else panic("there's no such file")
}

pub fn copy_file(from: Str, to: Str) { scenarios.write_file(to, contents_of(from)) }

// Puts one board's log in place of another's, as a restore into the wrong folder would.
pub fn copy_log(from: Str, to: Str) {
  for path in log_files { copy_file(path.replace("B1", from), path.replace("B1", to)) }
}

pub fn remove_folder(path: Path) {
  scenarios.main_host().run_function(() => io.remove_tree(path))
}

// Moves a board's log along with its receipt.
pub fn move_board(from: Str, to: Str) {
  scenarios.main_host().run_function(() => {
    io.rename("s/boards/{from}", "s/boards/{to}")
    io.rename("s/receipts/{from}", "s/receipts/{to}")
  })
}

// Leaves a board as an earlier release did, which would start one of any name.
pub fn record_old_board(name: Str, captures: Str) {
  record_board("renamed", captures)
  move_board("renamed", name)
}

// Puts another netlist's file in the store, behind the program's back.
pub fn replace_netlist(netlist: Str) {
  expect run_command("load other", input: netlist).exit_code == 0
  copy_file("other/netlist", "s/netlist")
}

pub type Damage = flip(position: u16, bit: u8) | cut(position: u16) | remove

// B1's records have to end with D's capture. What follows them is padding.
pub fn damage_records(damage: Damage) {
  path = "s/boards/B1/captures.0"
  var log = contents_of(path)
  records_size = log.find_last('D') else panic("D was captured")
  match damage {
    :flip(position, bit) => log[Int(position) % records_size] ^= 1 << (bit % 8)
    :cut(position) => log.truncate(Int(position) % records_size)
    :remove => {}
  }

  if damage is :remove { scenarios.remove_file(path) } else { scenarios.write_file(path, log) }
}

pub type FileDamage = spared | emptied | shortened | zeroed | removed

pub fn damage_file(path: Str, damage: FileDamage) {
  contents = contents_of(path)
  unpadded_size = (contents.find_last_where(byte => byte != 0) else 0) + 1
  match damage {
    :spared => {}
    :emptied => scenarios.write_file(path, "")
    :shortened => scenarios.write_file(path, contents[..unpadded_size * 2 / 3])
    :zeroed => scenarios.write_file(path, List.filled(contents.size, u8(0)))
    :removed => scenarios.remove_file(path)
  }
}

pub const damaged = "the board's captures are damaged"

// A command that can report on several boards says which one is damaged.
pub fn damaged_board(name: Str) -> CommandResult { refusal("{name}: {damaged}") }

pub fn expect_damaged(name: Str) {
  expect run_command("diagnose s") == damaged_board(name)
  expect run_command("history s {name}") == damaged_board(name)
  expect run_command("summary s") == CommandResult { ..damaged_board(name), stdout: no_boards }
  expect run_command("show s {name}") == refusal(damaged)
  expect run_command("show s {name} --test 1") == refusal(damaged)
  expect run_command("retest s {name}") == refusal(damaged)

  retry = run_command("record s {name}", input: codes)
  expect retry.exit_code == 2 and retry.stdout == "" and retry.stderr.ends_with("{damaged}\n")
  expect run_command("diagnose s") == damaged_board(name)
}
