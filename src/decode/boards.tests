import ./samples { board_of, entry, netlist_of }

test "captures may come in any order, and more than once" {
  netlist = netlist_of("A=001 B=010 C=100")
  var board = Board.new(netlist)
  expect board.add(netlist, entry("C=111"))
  expect board.add(netlist, entry("A=001"))
  expect not board.add(netlist, entry("C=111"))
  expect board.captured_count == 2
  expect board.entries(netlist) == [entry("A=001"), entry("C=111")]
}

test "a capture is refused if it doesn't fit the netlist, or would replace another" {
  netlist = netlist_of("A=001 B=010")
  var board = Board.new(netlist)
  expect board.add(netlist, entry("A=000"))
  expect board.add(netlist, entry("Z=001")) fails :unknown_net
  expect board.add(netlist, entry(each("B=10", "B=0010"))) fails :wrong_length(3)
  expect board.add(netlist, entry("A=001")) fails :conflict(Pattern {
    bits: U128 { low: 0, .. },
    ..,
  })

  expect board.entries(netlist) == [entry("A=000")]
}

test "each reading that differs is kept once, in the order that it came" {
  netlist = netlist_of("A=001 B=010")
  var board = board_of(netlist, "A=001 B=010")
  for reading in ["B=111", "A=111", "B=111", "B=000"] {
    expect board.add(netlist, entry(reading)) fails :conflict(_)
  }

  expect board.add(netlist, entry("A=11")) fails :wrong_length(3)
  expect not board.add(netlist, entry("B=010"))
  expect board.conflicts == [entry("B=111"), entry("A=111"), entry("B=000")]
}
