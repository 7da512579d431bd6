// What each subcommand does.
pub module

import io
import decode/netlists { Netlist }
import storage/stores
import ./lines
import ./messages { Refused, refused_line }

pub fn load(folder: Path, take input: io.Reader) {
  netlist = read_netlist(input)
  stores.create(folder, netlist)
  nets = netlist.nets.size.with_noun("net", "nets")
  io.write_stdout("loaded {nets}, {netlist.vectors.with_noun("vector", "vectors")}\n")
}

// The first code sets the number of vectors.
fn read_netlist(take input: io.Reader) -> Netlist {
  var netlist: Netlist? = none, number = 0
  while input.read_line() is some(line) {
    number += 1
    entry = (lines.parse(line) catch e { fail refused_line(number, e.message) }) else continue
    var grown = netlist.take() else Netlist.new(entry.pattern.vectors)
    grown.add(entry) catch e { fail refused_line(number, messages.of_net(entry.net, e)) }
    netlist = grown
  }

  netlist else fail Refused { message: "the netlist has no nets" }
}
