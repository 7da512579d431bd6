import ./samples { entry, netlist_of }

test "nets keep their order, and are found by name" {
  netlist = netlist_of("B=01 A=10 GND=00")
  expect netlist.entries() == [entry("B=01"), entry("A=10"), entry("GND=00")]
  expect netlist.find("A") == 1
  expect netlist.find("a") is none
}

test "a net is refused if it couldn't be told from another, or from an open" {
  var netlist = netlist_of("A=01")
  expect netlist.add(entry("A=10")) fails :same_name
  expect netlist.add(entry("B=01")) fails :same_code("A")
  expect netlist.add(entry("B=11")) fails :all_ones
  expect netlist.add(entry(each("B=0", "B=010"))) fails :wrong_length(2)
  expect netlist.entries() == [entry("A=01")]
}
