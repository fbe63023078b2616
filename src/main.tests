// `with_tool` runs the real main, and the real C module, on a simulated machine. Most of the tests
// that use it are in command/.
import server/scenarios { start_command }
import ./command/helpers { one_flight }

pub fn with_tool(scene: fn()) {
  scenarios.run(main, autostart: false, files: [("flights.csv", one_flight)], scene)
}

test "a reader that goes away ends the tool with 141" with scenarios {
  with_tool(() => {
    process = start_command("flights.csv")
    process.close_output()
    expect process.wait_for_exit(1m) == 141
  })
}
