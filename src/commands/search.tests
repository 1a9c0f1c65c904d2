// Runs `search`.
import server/scenarios { CommandResult, run_command, write_file }
import ../main { cable, printed, refused, revised, twice_revised, with_tool, write_lines }
import ../samples { pigtail }

fn search_with(list: [u8], lines: [Str]) -> CommandResult {
  write_file("list.csv", list)
  write_lines("readings.csv", lines)
  run_command("search list.csv readings.csv")
}

test "search reconciles optical readings from the two shores" with scenarios {
  with_tool(() => {
    expect run_command("search cable.csv readings.csv") == printed([
      "fault 1 of 1: 32180 m to 32380 m of cable from St Thomas, 38730 m to 38930 m from St Croix",
      "route distance: 31514 m to 31706 m from St Thomas",
      "middle: 18.065001, -64.934990",
      "start: 18.065863, -64.935103",
      "cable: 200 m (lightweight)",
      "end: 18.064139, -64.934878",
    ])
  })
}

test "a reading from a joint narrows the search" with scenarios {
  with_tool(() => {
    lines = ["reading,St Thomas,St Croix,34400,400,0.7%", "reading,RJ1,St Croix,2316,199,0.7%"]
    expect search_with(revised, lines) == printed([
      "fault 1 of 1: 33902 m to 34298 m of cable from St Thomas, 40412 m to 40808 m from St Croix",
      "route distance: 32946 m to 33286 m from St Thomas",
      "middle: 18.067000, -64.917000",
      "start: 18.067189, -64.918593",
      "cable: 198 m (spare lightweight)",
      "position: RB1 at 18.067000, -64.917000 (crown of the bight)",
      "cable: 198 m (spare lightweight)",
      "end: 18.066440, -64.918498",
    ])
  })
}

test "search prints two faults in list order" with scenarios {
  with_tool(() => {
    lines = ["reading,St Croix,St Thomas,25400,250,0%", "reading,St Thomas,St Croix,41300,50,1.25%"]
    expect search_with(cable, lines) == printed([
      "fault 1 of 2: 40740 m to 40840 m of cable from St Thomas, 30270 m to 30370 m from St Croix",
      "route distance: 39745 m to 39841 m from St Thomas",
      "middle: 17.991638, -64.925425",
      "start: 17.992069, -64.925481",
      "cable: 100 m (lightweight)",
      "end: 17.991207, -64.925369",
      "fault 2 of 2: 45460 m to 45960 m of cable from St Thomas, 25150 m to 25650 m from St Croix",
      "route distance: 44283 m to 44761 m from St Thomas",
      "middle: 17.949227, -64.920046",
      "start: 17.951379, -64.920180",
      "cable: 160 m (lightweight)",
      "position: J1 at 17.950000, -64.920000 (factory joint)",
      "cable: 340 m (lightweight)",
      "end: 17.947079, -64.920172",
    ])
  })
}

test "readings can meet at a single point, which has two positions" with scenarios {
  with_tool(() => {
    lines = [
      "Reading, west ,EAST,5035,0,0.70%,,\r",
      ",,,,,,,\r",
      "reading,East,West,1200,49,0%,,\r",
    ]
    expect search_with(pigtail, lines) == printed([
      "fault 1 of 1: 5000 m to 5000 m of cable from West, 1151 m to 1151 m from East",
      "route distance: 4981 m to 4981 m from West",
      "middle: 18.045000, -65.000000",
      "start: 18.045000, -65.000000",
      "position: BJ at 18.045000, -65.000000 (beach joint relaid 2019)",
      "position: TJ at 18.045000, -65.000000",
      "end: 18.045000, -65.000000",
    ])
  })
}

test "a vague reading allows all the cable ahead of it, and none behind" with scenarios {
  with_tool(() => {
    expect search_with(pigtail, ["reading,BJ,East,500,900,0%"]) == printed([
      "fault 1 of 1: 5000 m to 6151 m of cable from West, 0 m to 1151 m from East",
      "route distance: 4981 m to 6088 m from West",
      "middle: 18.049996, -65.000000",
      "start: 18.045000, -65.000000",
      "position: BJ at 18.045000, -65.000000 (beach joint relaid 2019)",
      "position: TJ at 18.045000, -65.000000",
      "cable: 1151 m (DA, buried)",
      "position: East at 18.055000, -65.000000 (manhole)",
      "end: 18.055000, -65.000000",
    ])
  })
}

test "readings that disagree are named by their lines" with scenarios {
  with_tool(() => {
    (shore, joint) = ("reading,St Thomas,St Croix,32280,100,0%", "reading,AC2,St Croix,13491,50,0%")
    expect search_with(cable, [shore, joint]) == refused(1, [
      "the readings on lines 1 and 2 disagree: they allow 32180 m to 32380 m and 32381 m to 32481 m of cable from St Thomas",
    ])
    expect search_with(cable, [joint, "", shore]) == refused(1, [
      "the readings on lines 1 and 3 disagree: they allow 32381 m to 32481 m and 32180 m to 32380 m of cable from St Thomas",
    ])
  })
}

test "readings that pass each other suggest a missing repair" with scenarios {
  with_tool(() => {
    lines = ["reading,St Thomas,St Croix,50000,100,0%", "reading,St Croix,St Thomas,24710,125,0%"]
    expect search_with(cable, lines) == refused(1, [
      "the readings toward the two shores have passed each other by 3375 m. Is the list missing a repair?",
    ])
  })
}

// Lines 2 and 3 disagree.
test "mistaken readings are all reported before any are combined" with scenarios {
  with_tool(() => {
    expect search_with(twice_revised, [
      "reading,rj1,St Croix,2000,50,0%",
      "reading,SJ1,St Croix,100,0,0%",
      "reading,SJ1,St Croix,200,0,0%",
      "reading,AC1,St Thomas,6000,50,0%",
    ])
      == refused(1, [
        "readings.csv:1: a position named rj1 was removed from the list, or renamed",
        "readings.csv:4: the fault is at least 5950 m of cable from AC1, but St Thomas is only 5920 m away",
      ])
  })
}

test "search exits with 2 if it has no readings file" with scenarios {
  with_tool(() => {
    expect run_command("search cable.csv nothing")
      == refused(2, ["nothing: no such file or folder"])
    expect run_command("search cable.csv").exit_code == 2
  })
}
