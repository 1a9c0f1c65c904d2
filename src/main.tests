// These tests run the real main on a simulated machine.
import server/scenarios { CommandResult, run_command, write_file }

const cable: [u8] = embed "../examples/cable.csv"

fn with_tool(scene: fn()) {
  scenarios.run(main, autostart: false, files: [("cable.csv", cable)], scene)
}

fn printed(lines: [Str]) -> CommandResult { CommandResult { stdout: "{lines.join("\n")}\n" } }

fn refused(exit_code: u8, messages: [Str]) -> CommandResult {
  CommandResult { exit_code, stderr: messages.map(message => "splicer: {message}\n").join("") }
}

test "check prints a list's totals" with scenarios {
  with_tool(() => {
    expect run_command("check cable.csv") == printed([
      "St Thomas to St Croix: 6 positions",
      "route distance: 68872 m",
      "cable length: 71110 m",
      "slack: 2238 m (3.25%)",
    ])
  })
}

test "a list with no route has no percentage of slack" with scenarios {
  with_tool(() => {
    write_file("coil.csv", "position,A,0,0\nsegment,0,50\nposition,B,0,0\n")
    expect run_command("check coil.csv") == printed([
      "A to B: 2 positions",
      "route distance: 0 m",
      "cable length: 50 m",
      "slack: 50 m",
    ])
  })
}

test "check names the file and line of each mistake" with scenarios {
  with_tool(() => {
    write_file("bad.csv", "position,A,0,0\nposition,B,0,0\n\u{1b}[2J\n")
    expect run_command("check bad.csv") == refused(1, [
      "bad.csv:2: a segment is missing before this position",
      `bad.csv:3: expected "position" or "segment", not "\x1b[2J"`,
    ])
    write_file("empty.csv", "")
    expect run_command("check empty.csv")
      == refused(1, ["empty.csv: expected at least two positions and a segment"])
  })
}

test "a missing file or command exits with 2" with scenarios {
  with_tool(() => {
    expect run_command("check nothing") == refused(2, ["nothing: no such file or folder"])
    expect run_command("").exit_code == 2
  })
}

// The fault is halfway along the cable from AC2 to J1.
test "locate gives the same position from either shore" with scenarios {
  with_tool(() => {
    expect run_command("locate cable.csv 32280 --from 'St Thomas'") == printed([
      "estimated position: 18.065001, -64.934990",
      "between: AC2 (13340 m of cable away) and J1 (13340 m)",
      "cable length: 32280 m from St Thomas, 38830 m from St Croix",
      "route distance: 31610 m from St Thomas",
    ])
    expect run_command("locate cable.csv 38830 --from 'st croix'") == printed([
      "estimated position: 18.065001, -64.934990",
      "between: AC2 (13340 m of cable away) and J1 (13340 m)",
      "cable length: 38830 m from St Croix, 32280 m from St Thomas",
      "route distance: 37262 m from St Croix",
    ])
  })
}

test "locate needs a shore, and a distance on the cable" with scenarios {
  with_tool(() => {
    expect run_command("locate cable.csv 5 --from J1")
      == refused(1, [`"J1" isn't a shore of this cable, which runs from St Thomas to St Croix`])
    for distance in [-1, 71111] {
      expect run_command("locate cable.csv {distance} --from 'St Croix'")
        == refused(1, ["{distance} m is off the cable, which is 71110 m long"])
    }

    expect run_command("locate cable.csv 5").exit_code == 2
    expect run_command("locate cable.csv 5.5 --from 'St Croix'").exit_code == 2
  })
}
