// These tests run the real main on a simulated machine.
import server/scenarios { CommandResult, read_file, run_command, write_file }

const kettle = """
  product Kettle K2
  date 2026-10-05
  band low antenna:BC1 cable:C17
  30 20
  100 28.5
  200 25
  band high antenna:BC1 cable:C9
  200 24
  300 30
  """

// Runs a test's commands on a machine that has the kettle's readings, as text and packed.
fn with_tool(scene: fn()) {
  scenarios.run(main, autostart: false, files: [("kettle.txt", kettle)], () => {
    expect run_command("pack kettle.txt --out raw.sweep") == CommandResult {}
    scene()
  })
}

fn printed(lines: Str) -> CommandResult { CommandResult { stdout: "{lines}\n" } }

fn refused(message: Str) -> CommandResult {
  CommandResult { exit_code: 2, stderr: "sweeps: {message}\n" }
}

test "a packed sweep has its readings and no corrections" with scenarios {
  expected = """
    Kettle K2, measured 2026-10-05
    band low: 3 points, 30 to 200 MHz
      antenna:BC1: not corrected
      cable:C17: not corrected
    MHz  stored dB  antenna:BC1  cable:C17
     30      20.00            -          -
    100      28.50            -          -
    200      25.00            -          -
    band high: 2 points, 200 to 300 MHz
      antenna:BC1: not corrected
      cable:C9: not corrected
    MHz  stored dB  antenna:BC1  cable:C9
    200      24.00            -         -
    300      30.00            -         -
    """
  with_tool(() => {
    expect run_command("show raw.sweep --levels") == printed(expected)
  })
}

test "a file that can't be used is named, and none is overwritten" with scenarios {
  with_tool(() => {
    write_file("bad.txt", "{kettle}\n400 loud")
    expect run_command("pack bad.txt --out x")
      == refused("bad.txt: line 10: expected a level in dB, with at most 2 decimal places")
    expect run_command("show x") == refused("x: no such file or folder")
    expect run_command("show kettle.txt") == refused("kettle.txt: it isn't a sweep file")
    expect run_command("pack kettle.txt --out kettle.txt")
      == refused("kettle.txt: it already exists")
    expect read_file("kettle.txt") == kettle
  })
}
