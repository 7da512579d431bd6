import ./samples { test_of, entry, netlist_of }

test "captures may come in any order, and more than once" {
  netlist = netlist_of("A=001 B=010 C=100")
  var test = BoardTest.new(netlist)
  expect test.add(netlist, entry("C=111"))
  expect test.add(netlist, entry("A=001"))
  expect not test.add(netlist, entry("C=111"))
  expect test.captured_count == 2
  expect test.entries(netlist) == [entry("A=001"), entry("C=111")]
}

test "a capture is refused if it doesn't fit the netlist, or would replace another" {
  netlist = netlist_of("A=001 B=010")
  var test = BoardTest.new(netlist)
  expect test.add(netlist, entry("A=000"))
  expect test.add(netlist, entry("Z=001")) fails :unknown_net
  expect test.add(netlist, entry(each("B=10", "B=0010"))) fails :wrong_length(3)
  expect test.add(netlist, entry("A=001")) fails :conflict(Pattern {
    bits: U128 { low: 0, .. },
    ..,
  })

  expect test.entries(netlist) == [entry("A=000")]
}

test "each reading that differs is kept once, in the order that it came" {
  netlist = netlist_of("A=001 B=010")
  var test = test_of(netlist, "A=001 B=010")
  for reading in ["B=111", "A=111", "B=111", "B=000"] {
    expect test.add(netlist, entry(reading)) fails :conflict(_)
  }

  expect test.add(netlist, entry("A=11")) fails :wrong_length(3)
  expect not test.add(netlist, entry("B=010"))
  expect test.conflicts == [entry("B=111"), entry("A=111"), entry("B=000")]
}
