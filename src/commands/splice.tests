// Runs `splice`.
import server/scenarios { CommandResult, read_file, run_command, write_file }
import ../main { changes, printed, refused, repair, revised, twice_revised, with_tool, write_lines }
import ../samples { slack_in_east }

test "splice prints or saves the revised list, and says what changed" with scenarios {
  with_tool(() => {
    expect run_command("splice cable.csv repair.csv")
      == CommandResult { stdout: revised, stderr: changes }
    expect run_command("splice cable.csv repair.csv -o new.csv")
      == CommandResult { stderr: changes }
    expect read_file("new.csv") == revised
  })
}

test "a repair that adds no cable is applied with a warning" with scenarios {
  with_tool(() => {
    write_lines("even.csv", [
      "cut,St Thomas,44570,46670",
      "position,X,17.9590,-64.9212",
      "segment,,2100",
      "position,Y,17.9410,-64.9205",
    ])
    result = run_command("splice cable.csv even.csv")
    expect result.exit_code == 0
    expect result.stderr.lines()[2..] == [
      "positions removed: J1",
      "positions inserted: X, Y",
      "warning: this repair adds no cable, so check its lengths",
    ]
  })
}

test "newly removed names follow the old ones, in list order from either shore" with scenarios {
  with_tool(() => {
    write_file("second.csv", twice_revised)
    write_lines("third.csv", [
      "cut,St Croix,5200,26000",
      "length,21500",
      "position,TJ1,17.7769,-64.9266",
      "segment,,21500,spare",
      "position,TJ2,17.9540,-64.9205",
    ])
    result = run_command("splice second.csv third.csv")
    lines = result.stdout.lines()
    expect lines[..6]
      == ["length,76210", "removed,RJ1", "removed,RB1", "removed,RJ2", "removed,J1", "removed,AC3"]
    expect lines[6..14] == twice_revised.lines()[4..12]
    expect lines[14..] == [
      "position,SJ2,18.0580,-64.9340",
      "segment,11599,12010,lightweight",
      "position,TJ2,17.9540,-64.9205",
      "segment,19612,21500,spare",
      "position,TJ1,17.7769,-64.9266",
      "segment,5092,5200,double armor",
      "position,St Croix,17.7450,-64.8920,beach manhole",
    ]
    expect result.stderr.lines()[2] == "positions removed: J1, AC3"
  })
}

test "a refused repair writes nothing" with scenarios {
  with_tool(() => {
    write_file("new.csv", revised)
    expect run_command("splice new.csv repair.csv -o out")
      == refused(1, ["the list already has a position named RJ1. Has this repair been applied?"])

    text = repair.utf8_lossy()
    write_file("far.csv", text.replace("32800", "9223372036854775807"))
    expect run_command("splice cable.csv far.csv -o out")
      == refused(1, ["9223372036854775807 m is off the cable, which is 71110 m long"])
    write_file("short.csv", text.replace("31800", "30800"))
    expect run_command("splice cable.csv short.csv -o out")
      == refused(1, ["RJ1 is 12359 m from AC2, but the cut leaves 11860 m of cable between them"])
    expect run_command("splice cable.csv cable.csv -o out")
      == refused(1, ["cable.csv:1: a repair must begin with cut,SHORE,START,END"])
    expect read_file("out") is none
  })
}

const later_repair = """
  cut,St Thomas,31500,36700
  position,SJ1,18.0718,-64.9360
  segment,,6000
  position,SJ2,18.0580,-64.9340

  """

test "a repair is still refused once a later one has cut all of it out" with scenarios {
  with_tool(() => {
    write_file("first.csv", revised)
    write_file("later.csv", later_repair)
    expect run_command("splice first.csv later.csv -o second.csv").exit_code == 0
    expect read_file("second.csv") == twice_revised
    expect run_command("splice second.csv repair.csv -o out") == refused(1, [
      "a position named RJ1 was removed from the list, or renamed. Has this repair been applied?",
    ])
    expect read_file("out") is none
  })
}

test "a cut from a shore to a position keeps the shore, and removes the position" with scenarios {
  with_tool(() => {
    write_file("list.csv", slack_in_east)
    write_lines("repair.csv", [
      "cut,East,0,2226", "position,RJ1,0.0,0.02", "segment,,1200,spare", "position,RJ2,0.0,0.01",
    ])
    result = run_command("splice list.csv repair.csv")
    expect CommandResult { ..result, stderr: "" } == printed([
      "length,2320",
      "removed,Mid",
      "position,West,0.0,0.00,beach",
      "segment,1113,1120,armor",
      "position,RJ2,0.0,0.01",
      "segment,1113,1200,spare",
      "position,RJ1,0.0,0.02",
      "segment,0,0,lightweight",
      "position,East,0.0,0.02,beach",
    ])
    expect result.stderr.contains("warning: this repair adds no cable")
  })
}

// RJ1 is 512 m from West, which is within 1% plus 20 m of the 500 m of cable that's left.
test "old cable that nearly reaches a joint is taken to lie straight" with scenarios {
  with_tool(() => {
    write_file("list.csv", slack_in_east)
    write_lines("repair.csv", [
      "cut,West,500,600", "position,RJ1,0.0,0.0046", "segment,,300,spare",
      "position,RJ2,0.0,0.0056",
    ])
    result = run_command("splice list.csv repair.csv")
    expect CommandResult { ..result, stderr: "" } == printed([
      "length,3546",
      "position,West,0.0,0.00,beach",
      "segment,500,500,armor",
      "position,RJ1,0.0,0.0046",
      "segment,111,300,spare",
      "position,RJ2,0.0,0.0056",
      "segment,490,520,armor",
      "position,Mid,0.0,0.01,factory joint",
      "segment,1113,2226,lightweight",
      "position,East,0.0,0.02,beach",
    ])
    expect result.stderr.contains("3346 m - 100 m removed + 300 m inserted = 3546 m")

    write_lines("far.csv", [
      "cut,West,500,600", "position,RJ1,0.0,0.0048", "segment,,300,spare",
      "position,RJ2,0.0,0.0056",
    ])
    expect run_command("splice list.csv far.csv")
      == refused(1, ["RJ1 is 534 m from West, but the cut leaves 500 m of cable between them"])
  })
}
