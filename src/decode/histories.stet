// A board's tests, which are numbered from 1.
pub module

import ./board_tests { BoardTest }
import ./netlists { Netlist }

// Only the latest test can be added to.
pub type History {
  pub readonly earlier: List<BoardTest> = [],  // oldest first
  pub latest: BoardTest,
  earlier_captures: Size = 0,
}
  claim @earlier_captures == @earlier.sum(test => test.captured_count)
  claim every test in @earlier { test.captured_count > 0 }

History is Equal

pub fn History.new(netlist: Netlist) -> History {
  claim result.earlier.is_empty() and is_blank(result.latest, netlist)

  History { latest: BoardTest.new(netlist) }
}

pub spec fn is_blank(test: BoardTest, netlist: Netlist) -> Bool {
  test.captures.size == netlist.nets.size
    and test.conflicts.is_empty()
    and every capture in test.captures { capture is none }
}

// `after` has each test of `before` as it was, and then one with nothing in it.
pub spec fn is_retest_of(before: History, after: History, netlist: Netlist) -> Bool {
  after.earlier == before.earlier + [before.latest] and is_blank(after.latest, netlist)
}

// Returns false, and starts none, if the latest test has no captures yet.
pub fn History.start_test(edit self, netlist: Netlist) -> Bool {
  claim result == (old @latest.captured_count > 0)
  claim if result { is_retest_of(old self, self, netlist) } else { self == old self }

  if @latest.captured_count == 0 { return false }
  @earlier_captures += @latest.captured_count
  @earlier.push(replace(edit @latest, BoardTest.new(netlist)))
  true
}

pub fn History.latest_number(self) -> Size { @earlier.size + 1 }

// Counts the captures of every test.
pub fn History.captured_count(self) -> Size { @earlier_captures + @latest.captured_count }

// Returns none if there's no test with this number.
pub fn History.get(self, number: Int) -> read BoardTest? {
  claim (result is none) == (number < 1 or number > @earlier.size + 1)
  claim if result is some(test) { test == (@earlier + [@latest])[number - 1] }

  if number < 1 { return none }
  if number == @latest_number() { @latest } else { @earlier.get(number - 1) }
}
