stet 55 sha384:26ddffcae810c9e652173bd82c143449b901fbec22662ef3d37be99e9c436ea6b13803723d2f2c6d0cbd96cded67af8a

// All that this program may access.
limits src/main.stet
  may read args
  may edit $1
  only src/storage/ may use files except files.read

// The layers, from the bottom up. Fault decoding only computes, so it's granted nothing.
folder src/decode restricted
folder src/storage trusted
folder src/command trusted
