// Finds the shorts and opens that would produce what a board's nets read.
pub module

import u128 { U128 }
import ./board_tests { BoardTest }
import ./misreads { has_misread }
import ./netlists { Netlist }
import ./patterns

// Nets are positions in the netlist. A short names the earlier one first.
pub type Fault = short(Size, Size) | open(Size)

pub fn Fault.touches(self, net: Size) -> Bool {
  match self {
    :short(a, b) => net == a or net == b
    :open(opened) => net == opened
  }
}

pub fn Fault.touches_all(self, nets: [Size]) -> Bool { nets.all(net => @touches(net)) }

// Returns what the nets that the fault touches would read.
pub fn Fault.predicted_capture(self, netlist: Netlist) -> U128 {
  match self {
    :short(a, b) => netlist.nets[a].code.bit_and(netlist.nets[b].code)
    :open(_) => patterns.all_ones(netlist.vectors)
  }
}

internal spec fn is_on(net: Int, fault: Fault) -> Bool {
  match fault {
    :short(a, b) => net == a or net == b
    :open(opened) => net == opened
  }
}

internal spec fn explains(fault: Fault, misread: [Size]) -> Bool {
  every net in misread { is_on(net, fault) }
}

pub spec fn is_suspect(fault: Fault, netlist: Netlist, test: BoardTest) -> Bool {
  is_seen(fault, netlist, test) or is_half_seen(fault, netlist, test)
}

// Each net that the fault touches read exactly what the fault predicts.
spec fn is_seen(fault: Fault, netlist: Netlist, test: BoardTest) -> Bool {
  nets = netlist.nets
  captures = test.captures
  match fault {
    :short(a, b) => a < b < nets.size
      and b < captures.size
      and captures[a] == nets[a].code.bit_and(nets[b].code)
      and captures[b] == nets[a].code.bit_and(nets[b].code)
    :open(net) => net < captures.size and captures[net] == patterns.all_ones(netlist.vectors)
  }
}

// One net of a short misread as the short predicts, and the other wasn't captured.
spec fn is_half_seen(fault: Fault, netlist: Netlist, test: BoardTest) -> Bool {
  fault is :short(a, b)
    and a < b
    and (points_to(a, b, netlist, test) or points_to(b, a, netlist, test))
}

spec fn points_to(misread: Size, uncaptured: Size, netlist: Netlist, test: BoardTest) -> Bool {
  nets = netlist.nets
  captures = test.captures
  max(misread, uncaptured) < min(nets.size, captures.size)
    and captures[misread] != nets[misread].code
    and captures[misread] == nets[misread].code.bit_and(nets[uncaptured].code)
    and captures[uncaptured] is none
}

// A board with just this fault would have given each capture so far. This is worded from the
// board's side, and not by the rule for suspects.
internal spec fn would_give_captures(fault: Fault, netlist: Netlist, test: BoardTest) -> Bool {
  nets = netlist.nets
  fits_netlist = match fault {
    :short(a, b) => a < b < nets.size
    :open(net) => net < nets.size
  }

  fits_netlist and every at in 0..min(nets.size, test.captures.size) {
    test.captures[at] is none
      or test.captures[at] == match fault {
        :short(a, b) if at == a or at == b => nets[a].code.bit_and(nets[b].code)
        :open(net) if at == net => patterns.all_ones(netlist.vectors)
        else => nets[at].code
      }
  }
}

pub spec fn has_no_repeats<T: Exact + Equal>(items: [T]) -> Bool {
  every later in 0..items.size {
    every earlier in 0..later { items[earlier] != items[later] }
  }
}

// Returns the suspects in the order of their nets.
pub fn suspects(netlist: Netlist, test: BoardTest) -> List<Fault> {
  require test.captures.size == netlist.nets.size

  // Every suspect is listed, and nothing else is.
  claim every fault: Fault {
    if is_suspect(fault, netlist, test) { result.has(fault) }
  }

  claim every fault in result { is_suspect(fault, netlist, test) }
  claim has_no_repeats(result)

  var found = seen_faults(netlist, test)
  half_seen = half_seen_shorts(netlist, test)
  if half_seen.is_empty() { return found }

  found.append(half_seen)
  found.sort_by(fault => fault.nets())
  found
}

fn Fault.nets(self) -> (Size, Size) {
  match self {
    :short(a, b) => (a, b)
    :open(net) => (net, net)
  }
}

// Returns them in the order of their nets.
fn seen_faults(netlist: Netlist, test: BoardTest) -> List<Fault> {
  require test.captures.size == netlist.nets.size
  claim every fault: Fault {
    if is_seen(fault, netlist, test) { result.has(fault) }
  }

  claim every fault in result { is_seen(fault, netlist, test) }
  claim has_no_repeats(result)

  // Shorted nets read alike, so only those that do are tried as pairs.
  every_net: List<Size> = List.filled_by(netlist.nets.size, net => net)
  prove every net in 0..netlist.nets.size { every_net[net] == net and every_net.has(net) }
  alike = nets_by_capture(every_net, test.captures)
  prove every net, capture in test.captures {
    if capture is some(bits) { alike.has(bits) and alike[bits].has(net) }
  }

  all_ones = patterns.all_ones(netlist.vectors)
  var found = List<Fault>()
  for a, net in netlist.nets {
    invariant has_no_repeats(found) and every fault in found { first_net(fault) < a }
    invariant every fault in found { is_seen(fault, netlist, test) }
    invariant every fault: Fault {
      if is_seen(fault, netlist, test) and first_net(fault) < a { found.has(fault) }
    }

    capture = test.captures[a] else continue
    if capture == all_ones {
      // No short reads as all ones, since no code is all ones.
      prove every b in 0..netlist.nets.size {
        net.code.bit_and(netlist.nets[b].code) != all_ones
      } by {
        and_is_not_all_ones(net.code, netlist.nets[b].code, all_ones)
      }

      found.push(:open(a))
      continue
    }

    partners = alike[capture]
    for at, b in partners {
      invariant has_no_repeats(found)
      invariant every fault in found {
        first_net(fault) < a
          or fault is :short(first, tried) and first == a and partners[..at].has(tried)
      }

      invariant every fault in found { is_seen(fault, netlist, test) }
      invariant every fault: Fault {
        if is_seen(fault, netlist, test) and first_net(fault) < a { found.has(fault) }
      }

      invariant every tried in partners[..at] {
        if is_seen(:short(a, tried), netlist, test) { found.has(:short(a, tried)) }
      }

      if a < b and net.code.bit_and(netlist.nets[b].code) == capture { found.push(:short(a, b)) }
    }
  }

  found
}

fn half_seen_shorts(netlist: Netlist, test: BoardTest) -> List<Fault> {
  require test.captures.size == netlist.nets.size
  claim every fault: Fault {
    if is_half_seen(fault, netlist, test) { result.has(fault) }
  }

  claim every fault in result { is_half_seen(fault, netlist, test) }
  claim has_no_repeats(result)

  uncaptured = uncaptured_nets(test.captures)
  var found = List<Fault>()
  for a, net in netlist.nets {
    invariant has_no_repeats(found)
    invariant every fault in found {
      is_half_seen(fault, netlist, test) and captured_net(fault, test) < a
    }

    invariant every fault: Fault {
      if is_half_seen(fault, netlist, test) and captured_net(fault, test) < a { found.has(fault) }
    }

    capture = test.captures[a] else continue

    // A short can only clear bits, so a net that has gained one, as an open has, needs no search.
    prove every other in netlist.nets {
      net.code.bit_and(net.code.bit_and(other.code)) == net.code.bit_and(other.code)
    } by {
      and_only_clears(net.code, other.code)
    }

    if not has_misread(a, netlist, test) or net.code.bit_and(capture) != capture { continue }

    for at, b in uncaptured {
      invariant has_no_repeats(found)
      invariant every fault in found {
        is_half_seen(fault, netlist, test)
          and (captured_net(fault, test) < a
            or any tried in uncaptured[..at] { fault == short_of(a, tried) })
      }

      invariant every fault: Fault {
        if is_half_seen(fault, netlist, test) and captured_net(fault, test) < a { found.has(fault) }
      }

      invariant every tried in uncaptured[..at] {
        if points_to(a, tried, netlist, test) { found.has(short_of(a, tried)) }
      }

      if net.code.bit_and(netlist.nets[b].code) == capture { found.push(short_of(a, b)) }
    }
  }

  found
}

fn short_of(a: Size, b: Size) -> Fault {
  if a < b { :short(a, b) } else { :short(b, a) }
}

fn uncaptured_nets(captures: [U128?]) -> List<Size> {
  claim every net in result { net < captures.size and captures[net] is none }
  claim every net, capture in captures { capture is not none or result.has(net) }
  claim has_no_repeats(result)

  var uncaptured = List<Size>()
  for net, capture in captures {
    if capture is none { uncaptured.push(net) }
  }

  uncaptured
}

// Groups these nets by what they read, and leaves out any that weren't captured.
internal fn nets_by_capture(nets: [Size], captures: [U128?]) -> Map<U128, List<Size>> {
  proved require has_no_repeats(nets) and every net in nets { net < captures.size }
  claim every net in nets {
    if captures[net] is some(bits) { result.has(bits) and result[bits].has(net) }
  }

  claim every bits, alike in result {
    every net in alike { nets.has(net) and captures[net] == bits }
  }

  claim every _, alike in result { has_no_repeats(alike) }

  var groups = Map<U128, List<Size>>()
  for at, net in nets {
    invariant every bits, alike in groups {
      has_no_repeats(alike)
        and every done in alike { nets[..at].has(done) and captures[done] == bits }
    }

    if captures[net] is some(bits) { groups.get_or_insert(bits, []).push(net) }
  }

  groups
}

spec fn first_net(fault: Fault) -> Int {
  match fault {
    :short(a, _) => a
    :open(net) => net
  }
}

spec fn captured_net(fault: Fault, test: BoardTest) -> Int {
  match fault {
    :short(a, b) => if a < test.captures.size and test.captures[a] is none { b } else { a }
    :open(net) => net
  }
}

proof fn and_only_clears(code: U128, other: U128) {
  claim code.bit_and(code.bit_and(other)) == code.bit_and(other)
}

proof fn and_is_not_all_ones(code: U128, other: U128, all_ones: U128) {
  require code.bit_and(all_ones) == code, code != all_ones
  claim code.bit_and(other) != all_ones
}
