import codec
import decode/samples { netlist_of }

// If this changed, every saved board would seem to belong to another netlist.
test "a netlist's fingerprint stays as it was saved" {
  expect codec.hex(fingerprint_of(netlist_of("CLK=0110 D0=0011")))
    == "69e65fe70bfddfe5d16f52ce840488eb04a6dfd4ad9e690cc8daf189967556bc"
}
