// Netlists and captures that several subjects use.

pub const codes = "A 0110\nB 0011\nC 0010\nD 1100\n"

pub const shorted = "A 0010\nB 0010\nC 0010\nD 1100\n"

// Only the last capture shows that this board is bad.
pub const open_d = "A 0110\nB 0011\nC 0010\nD 1111\n"

pub const named_codes = "CLK 0110\nRESET 0011\nD0 0010\nD1 1100\n"

pub const two_codes = "CLK 0110\nD1 1100\n"

pub const crossed_codes = "A 1100\nB 0011\nC 1010\nD 0101\n"

// Each differs from `codes` in one way: a code, a name, a net, the order or the number of vectors.
pub const other_netlists: List<Text> = [
  "A 0100\nB 0011\nC 0010\nD 1100\n",
  "A 0110\nB 0011\nC 0010\nD 1101\n",
  "A 0110\nB 0011\nC 0010\nE 1100\n",
  "A 0110\n",
  "A 0110\nB 0011\nC 0010\nD 1100\nE 0001\n",
  "B 0011\nA 0110\nC 0010\nD 1100\n",
  "A 00110\nB 00011\nC 00010\nD 01100\n",
]
