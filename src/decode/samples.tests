// Short ways for tests to write the decoder's values.
import ./board_tests { BoardTest }
import ./netlists { NetPattern, Netlist }
import ./patterns

// Reads an entry such as "A=0110".
pub fn entry(text: Str) -> NetPattern {
  (net, some(digits)) = text.cut('=') else panic("an entry has an =")
  NetPattern { net, pattern: patterns.parse(digits) else panic("an entry has a pattern") }
}

// Reads entries with spaces between them.
pub fn netlist_of(text: Str) -> Netlist {
  entries = text.words().map(word => entry(word))
  var netlist = Netlist.new(entries[0].pattern.vectors)
  for each_entry in entries { netlist.add(each_entry) }
  netlist
}

pub fn test_of(netlist: Netlist, text: Str) -> BoardTest {
  var test = BoardTest.new(netlist)
  for word in text.words() { _ = test.add(netlist, entry(word)) }
  test
}
