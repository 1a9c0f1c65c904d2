// Runs `rename`, and the other commands on the lists that it writes.
import server/scenarios { CommandResult, read_file, run_command, write_file }
import ../main { changes, printed, refused, repair, revised, with_tool, write_lines }

const short_list = """
  removed,J4
  position,West,0.0,0.00,beach manhole
  segment,,1200,"armor, double"
  position,ac1,0.0,0.0100,alter course
  segment,1113,1150
  position,East,0.0,0.02

  """

test "rename prints the list with its length first, and its route distances filled in"
    with scenarios {
  with_tool(() => {
    write_file("list.csv", short_list)
    list = printed([
      "length,2350",
      "removed,J4",
      "position,West,0.0,0.00,beach manhole",
      `segment,1113,1200,"armor, double"`,
      "position,AC1,0.0,0.0100,alter course",
      "segment,1113,1150",
      "position,East,0.0,0.02",
    ])
    expect run_command("rename list.csv ac1 AC1")
      == CommandResult { ..list, stderr: "renamed: ac1 to AC1\n" }
  })
}

test "a name that looks like an option can follow --" with scenarios {
  with_tool(() => {
    expect run_command("rename cable.csv -o new.csv -- 'St Croix' -o")
      == CommandResult { stderr: "renamed: St Croix to -o\n" }
    expect run_command("locate new.csv 5 --from=-o").exit_code == 0
  })
}

test "a refused rename saves and prints no list" with scenarios {
  with_tool(() => {
    write_file("list.csv", short_list)
    for (names, message) in [
      ("ac2 X", `the list has no position named "ac2"`),
      ("j4 X", "a position named j4 was removed from the list, or renamed"),
      ("ac1 ''", "a position needs a name, with no control characters"),
      ("ac1 'a\u{1b}b'", "a position needs a name, with no control characters"),
      ("ac1 EAST", "the list already has a position named East"),
      (
        "ac1 j4",
        "a position named j4 was removed from the list, or renamed, so that name can't be used again",
      ),
    ] {
      expect run_command("rename list.csv {names}") == refused(1, [message])
      expect run_command("rename list.csv {names} -o out") == refused(1, [message])
    }

    expect read_file("out") is none
  })
}

test "rename protects the list, and has the other commands' exit codes" with scenarios {
  with_tool(() => {
    write_file("list.csv", short_list)
    expect run_command("rename list.csv ac1 AC1 -o list.csv")
      == refused(3, ["--out is one of the inputs, which are never overwritten"])
    expect read_file("list.csv") == short_list
    expect run_command("rename list.csv ac1 AC1 -o nowhere/new.csv")
      == refused(3, ["nowhere/new.csv: no such file or folder"])
    expect run_command("rename nothing ac1 AC1") == refused(2, ["nothing: no such file or folder"])
    expect run_command("rename list.csv ac1").exit_code == 2
  })
}

test "search and locate know a renamed position by its new name" with scenarios {
  with_tool(() => {
    write_file("list.csv", revised)
    expect run_command("rename list.csv rj1 ' Joint 7 ' -o new.csv")
      == CommandResult { stderr: "renamed: RJ1 to Joint 7\n" }
    expect read_file("new.csv")
      == revised.replace("RJ1", "Joint 7").replace("74710\n", "74710\nremoved,RJ1\n")
    write_lines("tests.csv", ["reading,joint 7,St Croix,30,50,0%"])
    expect run_command("search new.csv tests.csv") == printed([
      "fault 1 of 1: 31800 m to 31880 m of cable from St Thomas, 42830 m to 42910 m from St Croix",
      "route distance: 31142 m to 31211 m from St Thomas",
      "middle: 18.069162, -64.935178",
      "start: 18.069200, -64.935500",
      "position: Joint 7 at 18.069200, -64.935500 (initial joint)",
      "cable: 80 m (spare lightweight)",
      "end: 18.069124, -64.934857",
    ])

    shore = `Frederiksted, "West End"`
    expect run_command("rename new.csv 'St Croix' '{shore}' -o newer.csv")
      == CommandResult { stderr: "renamed: St Croix to {shore}\n" }
    expect run_command("locate newer.csv 2850 --from '{shore.lower_ascii()}'") == printed([
      "estimated position: 17.762501, -64.910998",
      "between: AC3 (2850 m of cable away) and {shore} (2850 m)",
      "cable length: 2850 m from {shore}, 71860 m from St Thomas",
      "route distance: 2795 m from {shore}",
    ])
  })
}

test "check and splice know a renamed position by its new name" with scenarios {
  with_tool(() => {
    expect run_command("rename cable.csv 'St Thomas' Magens -o new.csv").exit_code == 0
    expect run_command("check new.csv").stdout
      == run_command("check cable.csv").stdout.replace("St Thomas", "Magens")
    expect run_command("splice new.csv repair.csv").exit_code == 1
    write_file("magens.csv", repair.utf8_lossy().replace("St Thomas", "magens"))
    expect run_command("splice new.csv magens.csv")
      == CommandResult { stdout: revised.replace("St Thomas", "Magens"), stderr: changes }
  })
}

test "a renamed joint isn't just called removed" with scenarios {
  with_tool(() => {
    write_file("list.csv", revised)
    expect run_command("rename list.csv RJ1 'Joint 7' -o new.csv").exit_code == 0
    gone = "a position named RJ1 was removed from the list, or renamed"
    write_lines("tests.csv", ["reading,RJ1,St Croix,30,50,0%"])
    expect run_command("search new.csv tests.csv") == refused(1, ["tests.csv:1: {gone}"])
    expect run_command("splice new.csv repair.csv")
      == refused(1, ["{gone}. Has this repair been applied?"])
  })
}

test "wherever an old name is given, no message says that it was removed and not renamed"
    with scenarios {
  name = each("AC1", "AC2", "J1", "AC3")
  with_tool(() => {
    expect run_command("rename cable.csv {name} X -o new.csv").exit_code == 0
    write_lines("from.csv", ["reading,{name},St Croix,30,50,0%"])
    write_lines("toward.csv", ["reading,St Croix,{name},30,50,0%"])
    write_file("shore.csv", repair.utf8_lossy().replace("St Thomas", name))
    write_file("joint.csv", repair.utf8_lossy().replace("RB1", name))
    for command in [
      "locate new.csv 5 --from {name}",
      "search new.csv from.csv",
      "search new.csv toward.csv",
      "splice new.csv shore.csv",
      "splice new.csv joint.csv",
      "rename new.csv {name} Y",
      "rename new.csv X {name}",
    ] {
      result = run_command(command)
      expect result.exit_code == 1
      expect result.stderr.count("removed")
        == result.stderr.count("was removed from the list, or renamed")
    }
  })
}
