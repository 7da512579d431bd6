import ./samples { test_of, entry, netlist_of }

test "a new test starts empty, and keeps the last one's captures and conflicts" {
  netlist = netlist_of("A=01 B=10")
  var history = History.new(netlist)
  history.latest = test_of(netlist, "A=01 B=11")
  expect history.latest.add(netlist, entry("A=00")) fails :conflict(_)
  first = history.latest

  expect history.start_test(netlist)
  expect history.latest_number() == 2 and history.latest == BoardTest.new(netlist)
  expect history.latest.add(netlist, entry("B=10"))
  expect history.earlier == [first] and history.captured_count() == 3
}

test "no test is started after one that has no captures" {
  netlist = netlist_of("A=01 B=10")
  var history = History.new(netlist)
  expect not history.start_test(netlist)

  history.latest = test_of(netlist, "A=01")
  expect history.start_test(netlist)
  expect not history.start_test(netlist)
  expect history.latest_number() == 2
}
