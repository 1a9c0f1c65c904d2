// Runs `check` on lists that it accepts.
import server/scenarios { run_command, write_file }
import ../main { printed, with_tool, write_lines }

test "check prints a list's totals" with scenarios {
  with_tool(() => {
    expect run_command("check cable.csv") == printed([
      "St Thomas to St Croix: 6 positions",
      "route distance: 68872 m",
      "cable length: 71110 m",
      "slack: 2238 m (3.25%)",
    ])
  })
}

test "a length and removed names aren't counted as positions" with scenarios {
  with_tool(() => {
    lines = [
      "Length,1152,,,",
      "REMOVED, Old joint ,,,",
      "position,A,18.0000,-65.0000,",
      "segment,0,2,300,",
      "position,B,18.0000,-65.0000,",
      "segment,1107,1150,850,",
      "position,C,18.0100,-65.0000,",
    ]
    write_file("sheet.csv", "{lines.join("\r\n")}\r\n")
    expect run_command("check sheet.csv") == printed([
      "A to C: 3 positions",
      "route distance: 1107 m",
      "cable length: 1152 m",
      "slack: 45 m (4.07%)",
    ])
  })
}

test "a list with no route has no percentage of slack" with scenarios {
  with_tool(() => {
    write_lines("coil.csv", ["position,A,0,0", "segment,0,50", "position,B,0,0"])
    expect run_command("check coil.csv") == printed([
      "A to B: 2 positions",
      "route distance: 0 m",
      "cable length: 50 m",
      "slack: 50 m",
    ])
    write_lines("tank.csv", ["position,Tank,18.3,-64.9", "segment,,50", "position,Quay,18.3,-64.9"])
    expect run_command("check tank.csv") == printed([
      "Tank to Quay: 2 positions",
      "route distance: 0 m",
      "cable length: 50 m",
      "slack: 50 m",
    ])
  })
}
