import ./samples { test_of, netlist_of }

fn changes_of(earlier: [Str], captures: Str) -> List<Change> {
  netlist = netlist_of("A=001 B=010 C=100")
  var repairs = Repairs.new(netlist)
  for text in earlier { _ = repairs.add(test_of(netlist, text)) }
  repairs.add(test_of(netlist, captures))
}

test "a net is listed only if it went from good to bad, or back" {
  expect changes_of(["A=001 B=111 C=111"], "C=000 B=010 A=000")
    == [Change { net: 0, kind: :newly_misread }, Change { net: 1, kind: :cleared }]
  expect changes_of(["A=001 B=111"], "A=001 C=111").is_empty()
  expect changes_of([], "A=111").is_empty()
}

test "a net is compared with the last test that captured it" {
  expect changes_of(["A=001", "A=111", "B=010"], "A=001") == [Change { net: 0, kind: :cleared }]
  expect changes_of(["A=111", "A=001", "B=010"], "A=001").is_empty()
}
