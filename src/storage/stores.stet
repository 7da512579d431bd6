// A store is a folder with one netlist, and the captures of the boards that were tested against it.
pub module

import bytes { Bytes }
import io
import sha256
import decode/netlists { NetPattern, Netlist }
import ./checksums

// Tells one netlist from another.
internal type Fingerprint = [u8; 32]

pub type Store {
  internal folder: Path,
  pub readonly netlist: Netlist,
  internal fingerprint: Fingerprint,
}

pub type StoreError =
  | no_netlist
  | other_netlist
  | damaged_netlist
  | board_has_other_netlist(name: Text)
  | unknown_netlist  // The store has lost its netlist, and no board's log says which it was.

// The file `netlist` is this, followed by its checksum.
data SavedNetlist { entries: List<NetPattern> }

SavedNetlist is Bytes { is_saved = true }

// Makes a store for the netlist. If there's one already, it has to have this same netlist, because
// another would change what the saved captures mean. If the folder has no netlist, it may still
// have boards, so `check_boards` is first shown the store that would result, and fails to refuse
// it.
pub fn create<E>(folder: Path, netlist: Netlist, check_boards: fn(Store) fails E) {
  io.make_folders(folder)
  if not io.exists("{folder}/netlist") { check_boards(Store.new(folder, netlist)) }

  io.save_new("{folder}/netlist", encode(netlist)) catch io.Error { reason: :exists, .. } {
    if open(folder).netlist.entries() != netlist.entries() { fail StoreError.other_netlist }

    // The run that saved it may have been killed before its name was durable.
    io.sync(folder)
  }
}

pub fn open(folder: Path) -> Store {
  saved = io.read("{folder}/netlist") catch io.Error { reason: :missing, .. } {
    fail StoreError.no_netlist
  }

  Store.new(folder, decode(saved) else fail StoreError.damaged_netlist)
}

internal fn Store.new(folder: Path, take netlist: Netlist) -> Store {
  fingerprint = fingerprint_of(netlist)
  Store { folder, netlist, fingerprint }
}

// Fingerprints are saved, so this mustn't change, even if the netlist's file format does.
fn fingerprint_of(netlist: Netlist) -> Fingerprint {
  var described: List<u8> = [u8(netlist.vectors)]
  for net in netlist.nets {
    described.put_be64(u64(net.name.size))
    described.extend(net.name)
    described.extend(net.code.be_bytes())
  }

  sha256.sha256(described)
}

fn encode(netlist: Netlist) -> List<u8> {
  // The file reads back as the same netlist.
  claim if not netlist.nets.is_empty() {
    decode(result) is some(decoded)
      and decoded.nets == netlist.nets
      and decoded.vectors == netlist.vectors
  }

  checksums.add(bytes.encode(SavedNetlist { entries: netlist.entries() }))
}

fn decode(saved: [u8]) -> Netlist? {
  body = try checksums.strip(saved)
  Netlist.from_entries((try bytes.try_decode<SavedNetlist>(body)).entries)
}
