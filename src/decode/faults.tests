import ./samples { test_of, netlist_of }

fn suspects_of(nets: Str, captures: Str) -> List<Fault> {
  netlist = netlist_of(nets)
  suspects(netlist, test_of(netlist, captures))
}

const codes = "A=0110 B=0011 C=0010 D=1100"

test "a good board has no suspects" { expect suspects_of(codes, codes).is_empty() }

test "a short reads as the AND of its codes, and an open as all ones" {
  expect suspects_of(codes, "A=0100 B=0011 C=0010 D=0100") == [:short(0, 3)]
  expect suspects_of(codes, "A=0110 B=1111 C=0010 D=1100") == [:open(1)]
  expect suspects_of(codes, "A=0100 B=1111 C=1111 D=0100") == [:short(0, 3), :open(1), :open(2)]
}

test "a short that reads as a third net's code makes that net a suspect too" {
  expect suspects_of(codes, "A=0010 B=0010 C=0010 D=1100")
    == [:short(0, 1), :short(0, 2), :short(1, 2)]
}

test "a short is no suspect if one of its nets read something else" {
  expect suspects_of(codes, "A=0100 B=0011 C=0010 D=1100").is_empty()
}

test "a net that wasn't captured may be shorted to one that misread, and to no other" {
  expect suspects_of(codes, "A=0100") == [:short(0, 3)]
  expect suspects_of(codes, "B=0010 C=0010") == [:short(0, 1), :short(1, 2)]
  expect suspects_of(codes, each("", "C=0010", "A=0000", "A=0111")).is_empty()
}

test "all 128 vectors count" {
  middle = "1".repeat(126)
  wide_codes = "A=1{middle}0 B=0{middle}1"
  expect suspects_of(wide_codes, "A=0{middle}0 B=0{middle}0") == [:short(0, 1)]
  expect suspects_of(wide_codes, "A=1{middle}1 B=0{middle}1") == [:open(0)]
  expect suspects_of(wide_codes, "A=1{middle}0 B=0{middle}0").is_empty()
}
