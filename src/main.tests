// These tests run the real main on a simulated machine.
import server/scenarios { CommandResult, run_command, write_file }

const cable: [u8] = embed "../examples/cable.csv"

fn with_tool(scene: fn()) {
  scenarios.run(main, autostart: false, files: [("cable.csv", cable)], scene)
}

fn printed(lines: [Str]) -> CommandResult { CommandResult { stdout: "{lines.join("\n")}\n" } }

fn refused(exit_code: u8, messages: [Str]) -> CommandResult {
  CommandResult { exit_code, stderr: messages.map(message => "splicer: {message}\n").join("") }
}

test "check prints a list's totals" with scenarios {
  with_tool(() => {
    expect run_command("check cable.csv") == printed([
      "St Thomas to St Croix: 6 positions",
      "route distance: 68872 m",
      "cable length: 71110 m",
      "slack: 2238 m (3.25%)",
    ])
  })
}

test "a list with no route has no percentage of slack" with scenarios {
  with_tool(() => {
    write_file("coil.csv", "position,A,0,0\nsegment,0,50\nposition,B,0,0\n")
    expect run_command("check coil.csv") == printed([
      "A to B: 2 positions",
      "route distance: 0 m",
      "cable length: 50 m",
      "slack: 50 m",
    ])
  })
}

test "check names the file and line of each mistake" with scenarios {
  with_tool(() => {
    write_file("bad.csv", "position,A,0,0\nposition,B,0,0\n\u{1b}[2J\n")
    expect run_command("check bad.csv") == refused(1, [
      "bad.csv:2: a segment is missing before this position",
      `bad.csv:3: expected "position" or "segment", not "\x1b[2J"`,
    ])
    write_file("empty.csv", "")
    expect run_command("check empty.csv")
      == refused(1, ["empty.csv: expected at least two positions and a segment"])
  })
}

test "a missing file or command exits with 2" with scenarios {
  with_tool(() => {
    expect run_command("check nothing") == refused(2, ["nothing: no such file or folder"])
    expect run_command("").exit_code == 2
  })
}
