// A board design's nets, and the code that the station drives onto each.
pub module

import u128 { U128 }
import ./patterns { Pattern, VectorCount }

// A net's name with a pattern, which is its code in a netlist and its capture on a board.
pub data NetPattern { net: Text, pattern: Pattern }

pub data Net { name: Text, code: U128 }

// Elsewhere, a net is known by its position in `nets`.
pub type Netlist {
  pub readonly vectors: VectorCount,
  pub readonly nets: List<Net>,
  by_name: Map<Text, Size>,
  by_code: Map<U128, Size>,
}
  // No two nets share a name or a code.
  claim every at, net in @nets {
    @by_name.get(net.name) == at and @by_code.get(net.code) == at
  }
  claim every name, at in @by_name { at < @nets.size and @nets[at].name == name }
  claim every code, at in @by_code { at < @nets.size and @nets[at].code == code }
  // No code could be mistaken for an open.
  claim every net in @nets {
    patterns.fits(net.code, @vectors) and net.code != patterns.all_ones(@vectors)
  }

pub type NetRefusal =
  | wrong_length(expected: VectorCount)
  | same_name
  | same_code(other: Text)
  | all_ones

pub fn Netlist.new(vectors: VectorCount) -> Netlist {
  claim result.vectors == vectors and result.nets.is_empty()

  Netlist { vectors, nets: [], by_name: Map(), by_code: Map() }
}

pub fn Netlist.add(edit self, entry: NetPattern) fails NetRefusal {
  claim @vectors == old @vectors
  claim if succeeds {
    @nets == old @nets + [Net { name: entry.net, code: entry.pattern.bits }]
  }

  claim if fails { identical(self, old self) }

  // A net is refused only for one of these reasons.
  claim fails
    == (entry.pattern.vectors != @vectors
      or entry.pattern.bits == patterns.all_ones(@vectors)
      or any net in old @nets { net.name == entry.net or net.code == entry.pattern.bits })

  code = entry.pattern.bits
  if entry.pattern.vectors != @vectors { fail NetRefusal.wrong_length(@vectors) }
  if @by_name.has(entry.net) { fail NetRefusal.same_name }
  if @by_code.get(code) is some(other) { fail NetRefusal.same_code(@nets[other].name) }
  if code == patterns.all_ones(@vectors) { fail NetRefusal.all_ones }

  @by_name[entry.net] = @nets.size
  @by_code[code] = @nets.size
  @nets.push(Net { name: entry.net, code })
}

// Returns the position of the net with this name.
pub fn Netlist.find(self, name: Str) -> Size? {
  claim if result is some(at) { at < @nets.size and @nets[at].name == name }
  claim if result is none {
    every net in @nets { net.name != name }
  }

  @by_name.get(name)
}

// The entries are the netlist's nets, in order.
spec fn lists(entries: [NetPattern], netlist: Netlist) -> Bool {
  entries.size == netlist.nets.size and every at, net in netlist.nets {
    entries[at].net == net.name
      and entries[at].pattern.bits == net.code
      and entries[at].pattern.vectors == netlist.vectors
  }
}

// Returns what was added, in order.
pub fn Netlist.entries(self) -> List<NetPattern> {
  claim lists(result, self)

  @nets.map(net => NetPattern {
    net: net.name,
    pattern: Pattern { bits: net.code, vectors: @vectors },
  })
}

// Undoes `entries`. Returns none if there are none, or if one is refused.
pub fn Netlist.from_entries(entries: [NetPattern]) -> Netlist? {
  claim every original: Netlist {
    if lists(entries, original) and not entries.is_empty() {
      result is some(made) and made.nets == original.nets and made.vectors == original.vectors
    }
  }

  var netlist = Netlist.new((try entries.first()).pattern.vectors)
  for at, entry in entries {
    invariant lists(entries[..at], netlist) and netlist.vectors == entries[0].pattern.vectors

    netlist.add(entry) catch _ { return none }
  }

  netlist
}
