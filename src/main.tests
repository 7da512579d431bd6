// Runs the real main on a simulated machine. The tests that do so are in tests/, by subject, and
// their helpers are in tests/support/.
import server/scenarios { start_command }
import ./tests/support/inputs { codes }
import ./tests/support/station { record_board, with_store }

pub fn with_tool(scene: fn()) {
  scenarios.run(main, autostart: false, files: [("nets", codes)], scene)
}

test "a reader that goes away ends the tool with 141" with scenarios {
  with_store(() => {
    record_board("B1", codes)
    process = start_command("diagnose s")
    process.close_output()
    expect process.wait_for_exit(1m) == 141
  })
}
