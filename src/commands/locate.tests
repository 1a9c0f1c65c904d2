// Runs `locate`.
import server/scenarios { run_command, write_file }
import ../main { printed, refused, revised, with_tool }
import ../samples { slack_in_east }

// The fault is halfway along the cable from AC2 to J1.
test "locate gives the same position from either shore" with scenarios {
  with_tool(() => {
    expect run_command("locate cable.csv 32280 --from 'St Thomas'") == printed([
      "estimated position: 18.065001, -64.934990",
      "between: AC2 (13340 m of cable away) and J1 (13340 m)",
      "cable length: 32280 m from St Thomas, 38830 m from St Croix",
      "route distance: 31610 m from St Thomas",
    ])
    expect run_command("locate cable.csv 38830 --from 'st croix'") == printed([
      "estimated position: 18.065001, -64.934990",
      "between: AC2 (13340 m of cable away) and J1 (13340 m)",
      "cable length: 38830 m from St Croix, 32280 m from St Thomas",
      "route distance: 37262 m from St Croix",
    ])
  })
}

test "locate needs a shore, and a distance on the cable" with scenarios {
  with_tool(() => {
    expect run_command("locate cable.csv 5 --from J1")
      == refused(1, [`"J1" isn't a shore of this cable, which runs from St Thomas to St Croix`])
    for distance in [-1, 71111] {
      expect run_command("locate cable.csv {distance} --from 'St Croix'")
        == refused(1, ["{distance} m is off the cable, which is 71110 m long"])
    }

    expect run_command("locate cable.csv 5").exit_code == 2
    expect run_command("locate cable.csv 5.5 --from 'St Croix'").exit_code == 2
  })
}

test "a fault beyond a repair is still at the same place, measured from its own shore"
    with scenarios {
  with_tool(() => {
    write_file("new.csv", revised)
    for fault in ["10000 --from 'St Thomas'", "10000 --from 'St Croix'"] {
      expect run_command("locate new.csv {fault}").stdout.lines()[0]
        == run_command("locate cable.csv {fault}").stdout.lines()[0]
    }
  })
}

test "a fault at a position is at the end of the earlier segment, from either shore"
    with scenarios {
  with_tool(() => {
    write_file("list.csv", slack_in_east)
    expect run_command("locate list.csv 2226 --from East") == printed([
      "estimated position: 0.000000, 0.010000",
      "between: West (1120 m of cable away) and Mid (0 m)",
      "cable length: 2226 m from East, 1120 m from West",
      "route distance: 1113 m from East",
    ])
    expect run_command("locate list.csv 1120 --from West").stdout.lines()[1]
      == "between: West (1120 m of cable away) and Mid (0 m)"
    expect run_command("locate list.csv 3347 --from West")
      == refused(1, ["3347 m is off the cable, which is 3346 m long"])
  })
}
