// How the lower layers' failures are worded for the user.
pub module

import decode/netlists { NetRefusal }
import storage/stores { StoreError }

// Something that the user gave was refused, and the message says why.
pub data Refused { message: Text }

internal fn refused_line(number: Int, reason: Str) -> Refused {
  Refused { message: "line {number}: {reason}" }
}

internal fn of_net(net: Str, refusal: NetRefusal) -> Text {
  match refusal {
    :wrong_length(expected) =>
      "{net} needs {expected.with_noun("bit", "bits")}, one for each vector"
    :same_name => "{net} is listed twice"
    :same_code(other) => "{net} has the same code as {other}"
    :all_ones => "{net} has a code of all ones, so an open on it would pass"
  }
}

pub fn of_store(failure: StoreError) -> Text {
  match failure {
    :no_netlist => "no netlist has been loaded into this store"
    :other_netlist => "this store has a different netlist, so load this one into a new store"
    :damaged_netlist => "the store's netlist is damaged. Remove that file, and load it again"
  }
}
