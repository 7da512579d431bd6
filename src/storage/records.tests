import decode/samples { entry, netlist_of }

fn sample_store() -> Store { Store.new("s", netlist_of("A=01 B=10")) }

test "each test's records replay to that test" {
  expect replays_as_recorded(sample_store(), [
    :retest,
    :captures([entry("A=01"), entry("A=11")]),
    :retest,
    :retest,
    :captures([entry("A=11"), entry("B=10")]),
    :retest,
  ])
}

test "a test's start isn't replayed if it follows an empty test, or has readings" {
  store = sample_store()
  start = SavedRecord { captures: [], starts_test: true }
  var replay = Replay.new(store)
  expect not replay.add(store, bytes.encode(start))

  expect replay.add(store, bytes.encode(SavedRecord { captures: [entry("A=01")] }))
  expect not replay.add(store, bytes.encode(SavedRecord { ..start, captures: [entry("B=10")] }))
  expect not replay.add(store, bytes.encode(SavedRecord { ..start, conflict: entry("A=11") }))
  expect replay.add(store, bytes.encode(start))
  expect not replay.add(store, bytes.encode(start))
}
