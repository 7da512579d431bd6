// Recording through kills, power losses and a failing disk, and beside other commands.
import random
import server/scenarios {
  CommandResult, HostProcess, check_all_or_nothing, check_concurrent, run_command, start_command,
}
import ./support/inputs { shorted }
import ./support/model { ModelNet, and_of, capture_lines, code_lines, good_net, model_report }
import ./support/station {
  confirmations, record_board, stream_board, wait_for_confirmations, with_store,
}

test "a power loss mid-board keeps each confirmed capture, and the report" with scenarios {
  with_store(() => {
    station = stream_board("B1", "A 0010\nB 0010\n")
    expect station.stdout() == "saved A\nsaved B\n"
    before = run_command("diagnose s")
    expect before.stdout.contains("short A B (most likely")

    scenarios.power_loss()
    expect run_command("diagnose s") == before
    record_board("B1", shorted)
    expect run_command("show s B1").stdout == shorted
  })
}

test "whatever fails, no confirmed capture is lost and no report changes" with scenarios {
  with_store(() => {
    record_board("B0", shorted)
    finished_report = run_command("diagnose s B0").stdout
    if each(false, true) { record_board("B1", "A 0010\n") }

    confirmed = simulate(() => {
      station = stream_board("B1", shorted)
      station.close_input()
      _ = station.wait_for_exit(10m)
      confirmations(station)
    })

    before = run_command("diagnose s")
    scenarios.power_loss()
    expect run_command("diagnose s") == before
    expect before.stdout.starts_with(finished_report) and before.stderr == ""

    kept = run_command("show s B1").stdout
    expect shorted.starts_with(kept) and kept.count("\n") >= confirmed

    // The station starts the board again, and it ends as if nothing had happened.
    record_board("B1", shorted)
    scenarios.power_loss()
    expect run_command("diagnose s B1").stdout == finished_report.replace("B0", "B1")
  })
}

test "whatever fails, captures that arrive together are saved together" with scenarios {
  with_store(() => {
    if each(false, true) { record_board("B1", "A 0010\n") }

    // The log's note of its length is written after the last confirmation, and holds no captures.
    check_all_or_nothing("record s B1", input: shorted, reads: ["diagnose s"], ignored_files: [
      "s/boards/B1/captures.end",
    ])
  })
}

// Makes up to `size` nets with random codes. Two are shorted, and one is open.
fn faulty_nets(seed: Int, size: Int, vectors: Int) -> List<ModelNet> {
  var rng = random.new(seed), drawn = Set.of(["0".repeat(vectors)])
  all_ones = "1".repeat(vectors)
  for _ in 1..size {
    code = List.filled_by(vectors, _ => rng.below(2)).map(bit => "{bit}").join("")
    if code != all_ones { drawn.add(code) }
  }

  patterns = drawn.keys().reversed()
  var nets = List.filled_by(patterns.size, at => good_net("NET_{at}", patterns[at]))
  partner = nets.size * 2 / 3
  reads = and_of(nets[0].code, nets[partner].code)
  nets[0].capture = reads
  nets[partner].capture = reads
  nets[nets.size / 2].capture = all_ones
  nets
}

// Sends the captures together, and waits until they're confirmed or the run ends.
fn send_batch(station: HostProcess, nets: [ModelNet]) {
  wanted = confirmations(station) + nets.size
  station.type_text(capture_lines(nets))
  wait_for_confirmations(station, wanted)
}

type Vectors = Int where 1 <= it <= 128
type BatchSize = Int where 1 <= it <= 12
data Sending { size: BatchSize, loses_power: Bool }
type Sendings = List<Sending> where 1 <= it.size <= 6

fn check_power_losses(seed: Int, vectors: Int, sendings: [Sending]) {
  nets = faulty_nets(seed, 40, vectors)
  with_store(netlist: code_lines(nets), () => {
    var station = start_command("record s B1"), sent = 0
    for sending in sendings {
      // Each batch begins by repeating the last capture.
      from = max(sent - 1, 0)
      sent = min(sent + sending.size, nets.size)
      send_batch(station, nets[from..sent])
      if sending.loses_power { scenarios.power_loss() }

      so_far = nets[..sent] + nets[sent..].map(net => ModelNet { ..net, capture: none })
      expect run_command("show s B1") == CommandResult { stdout: capture_lines(so_far) }
      expect run_command("diagnose s") == model_report("B1", so_far)
      if sending.loses_power { station = start_command("record s B1") }
    }

    station.close_input()
    expect station.wait_for_exit(1m) == 0
  })
}

test "through any power losses, the board is what was sent" (
  seed: u16,
  vectors: Vectors,
  sendings: Sendings,
) with scenarios {
  check_power_losses(seed, vectors, sendings)
}

test "a power loss keeps patterns that fill one word or two, or just cross over" with scenarios {
  sendings = List.filled(4, Sending { size: 10, loses_power: true })
  check_power_losses(1, each(1, 63, 64, 65, 127, 128), sendings)
}

// Each batch takes more than a block of the disk, so a power loss can keep just a part of one.
test "whatever fails, a board of 128 vectors keeps its confirmed captures" with scenarios {
  set_time_limit(120s)
  nets = faulty_nets(1, 320, 128)
  captures = capture_lines(nets)
  with_store(netlist: code_lines(nets), () => {
    confirmed = simulate(() => {
      station = start_command("record s B1")
      for batch in nets.chunks(160) { send_batch(station, batch) }
      station.close_input()
      _ = station.wait_for_exit(10m)
      confirmations(station)
    })

    before = run_command("diagnose s")
    scenarios.power_loss()
    expect run_command("diagnose s") == before and before.stderr == ""
    kept = run_command("show s B1").stdout
    expect captures.starts_with(kept) and kept.count("\n") >= confirmed
    expect confirmed == 0 or scenarios.read_file_bytes("s/receipts/B1") is not none

    record_board("B1", captures)
    scenarios.power_loss()
    expect run_command("show s B1").stdout == captures
  })
}

// This log outgrows the space that's set aside for it, and is copied by each recovery.
test "a board of thousands of nets survives repeated power losses" with scenarios {
  nets = faulty_nets(2, 4000, 128)
  with_store(netlist: code_lines(nets), () => {
    for sent in 1000..=4000 by 1000 {
      send_batch(start_command("record s B1"), nets[sent - 1000..sent])
      before = run_command("diagnose s")
      scenarios.power_loss()
      expect run_command("diagnose s") == before
      expect run_command("show s B1").stdout == capture_lines(nets[..sent])
    }

    expect run_command("diagnose s").stdout
      .ends_with("  suspect: short NET_0 NET_2666\n  suspect: open NET_2000\n")
  })
}

table Concurrent | arguments: Str  | input: Str {
  record         | "record s B1"   | "B 0010\nC 0010\n"
  conflicting    | "record s B1"   | "B 0011\n"
  new_board      | "record s B2"   | "A 1111\n"
  retest         | "retest s B1"   | ""
  diagnose       | "diagnose s B1" | ""
}

test "two commands at once act as if one ran after the other" with scenarios {
  first = each(Concurrent.all)
  second = each(Concurrent.all)
  with_store(() => {
    record_board("B1", "A 0010\n")
    has_reader = first is :diagnose or second is :diagnose
    check_concurrent(
      first.arguments,
      second.arguments,
      reads: ["diagnose s"],
      busy: if has_reader { [] } else { ["another run is recording this board"] },
      first_input: first.input,
      second_input: second.input,
    )
  })
}

test "a report that's made while a board is recorded isn't taken back by a power loss"
    with scenarios {
  with_store(() => {
    record_board("B1", "A 0010\n")
    seen = simulate(only: [], () => {
      station = start_command("record s B1")
      station.type_text("B 0010\n")
      result = run_command("show s B1")
      scenarios.power_loss()
      result
    })

    expect seen.exit_code == 0
    expect run_command("show s B1").stdout.starts_with(seen.stdout)
  })
}
