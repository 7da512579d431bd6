// A store that has lost its netlist takes one only if its boards vouch for it.
pub module

import ./boards
import ./capture_logs { LogError }
import ./stores { Store, StoreError }

// Fails unless the boards show that the store's netlist is the one that they were recorded against,
// or there are no captures to tell.
pub fn check_netlist(store: Store) {
  var has_captures = false, is_vouched_for = false
  for name in boards.names(store) {
    found = boards.replay(store, name) catch LogError.damaged {
      has_captures = true
      continue
    }

    replay = found else continue
    if replay.has_other_netlist { fail StoreError.board_has_other_netlist(name) }
    if replay.has_this_netlist { is_vouched_for = true }
    if replay.history.captured_count() > 0 { has_captures = true }
  }

  if has_captures and not is_vouched_for { fail StoreError.unknown_netlist }
}
