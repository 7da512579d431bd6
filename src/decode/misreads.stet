// A net has misread if its first capture in a test isn't its code.
import ./board_tests { BoardTest }
import ./netlists { Netlist }

internal spec fn is_misread(at: Int, netlist: Netlist, test: BoardTest) -> Bool {
  0 <= at < min(netlist.nets.size, test.captures.size)
    and test.captures[at] is some(capture)
    and capture != netlist.nets[at].code
}

internal fn has_misread(at: Size, netlist: Netlist, test: BoardTest) -> Bool {
  claim result == is_misread(at, netlist, test)

  test.captures[at] is some(capture) and capture != netlist.nets[at].code
}

internal spec fn is_rising(nets: [Size]) -> Bool {
  every later in 0..nets.size {
    every earlier in 0..later { nets[earlier] < nets[later] }
  }
}

internal fn misread_nets(netlist: Netlist, test: BoardTest) -> List<Size> {
  require test.captures.size == netlist.nets.size
  claim is_rising(result)
  claim every at in result { is_misread(at, netlist, test) }
  claim every at in 0..netlist.nets.size {
    if is_misread(at, netlist, test) { result.has(at) }
  }

  var misread = List<Size>()
  for at in 0..test.captures.size {
    if has_misread(at, netlist, test) { misread.push(at) }
  }

  misread
}
