// Runs the commands on lists and repairs that are damaged or mistyped, or that only look so.
import server/scenarios { CommandResult, read_file, run_command, write_file }
import ../main { cable, printed, refused, repair, with_tool, write_lines }
import ../samples { slack_in_east }

test "check names the file and line of each mistake" with scenarios {
  with_tool(() => {
    write_lines("bad.csv", ["position,A,0,0", "position,B,0,0", "\u{1b}[2J"])
    expect run_command("check bad.csv") == refused(1, [
      "bad.csv:2: a segment is missing before this position",
      `bad.csv:3: expected "position" or "segment", not "\x1b[2J"`,
    ])
    write_file("empty.csv", "")
    expect run_command("check empty.csv")
      == refused(1, ["empty.csv: expected at least two positions and a segment"])
  })
}

test "a mistake in the length doesn't hide a repeated name" with scenarios {
  with_tool(() => {
    write_file("list.csv", "length,x\nremoved,mid\n{slack_in_east}")
    expect run_command("check list.csv") == refused(1, [
      `list.csv:1: the length must be a whole number of meters, not "x"`,
      "list.csv:5: the name Mid is already used on line 2",
    ])
  })
}

test "the example list is refused if a length is mistyped" with scenarios {
  with_tool(() => {
    write_file("typo.csv", cable.utf8_lossy().replace("26680", "266800"))
    for command in [
      "check typo.csv",
      "locate typo.csv 5 --from 'St Croix'",
      "search typo.csv readings.csv",
      "splice typo.csv repair.csv",
      "rename typo.csv J1 J2",
    ] {
      expect run_command(command) == refused(1, [
        "typo.csv:1: the length is 71110 m, but the segments have 311230 m of cable",
      ])
    }
  })
}

test "the example repair is refused if it's cut short" with scenarios {
  with_tool(() => {
    lines = repair.utf8_lossy().lines()
    write_file("short.csv", lines[..lines.size - 2].join("\n"))
    expect run_command("splice cable.csv short.csv -o out")
      == refused(1, ["short.csv:2: the length is 4600 m, but the segments have 2300 m of cable"])
    expect read_file("out") is none
  })
}

test "the example repair is refused if it's cut short in its last longitude" with scenarios {
  with_tool(() => {
    write_file("short.csv", repair.utf8_lossy().trim_suffix("344,final joint\n"))
    expect run_command("splice cable.csv short.csv -o out") == refused(1, [
      "short.csv:7: the file ends in a longitude, so it may be cut short. If it's whole, end the line",
    ])
    expect read_file("out") is none
  })
}

// As CSV, all that's between the two ditto marks is one note, which would hide RB2 and 1,400 m.
test "ditto marks don't hide a repair's cable" with scenarios {
  with_tool(() => {
    write_lines("ditto.csv", [
      "cut,St Thomas,31800,32800",
      "position,RJ1,18.0692,-64.9355",
      "segment,,1500,spare lightweight",
      "position,RB1,18.0690,-64.9230",
      `segment,,1700,"`,
      "position,RB2,18.0610,-64.9230",
      `segment,,1400,"`,
      "position,RJ2,18.0605,-64.9344",
    ])
    expect run_command("splice cable.csv ditto.csv -o out")
      == refused(1, ["ditto.csv:5: a quote opens a note that runs on into the records below"])
  })
}

test "ditto marks for numbers don't hide a repair's cable, or a list's shore" with scenarios {
  with_tool(() => {
    write_lines("ditto.csv", [
      "cut,St Thomas,31800,32800",
      "position,RJ1,18.0692,-64.9355,initial joint",
      "segment,,2300,spare",
      "position,RB1,18.0670,-64.9170,bight",
      `segment,,2300,"`,
      `position,RB2,",-64.9160,"`,
      `segment,,",spare`,
      "position,RJ2,18.0605,-64.9344,final",
    ])
    expect run_command("splice cable.csv ditto.csv -o out")
      == refused(1, ["ditto.csv:5: a quote opens a note that runs on into the records below"])
    expect read_file("out") is none

    write_lines("list.csv", [
      "position,A,18,-65,sand",
      "segment,,2200,armor",
      `position,B,18,-64.98,"`,
      `segment,,","`,
      `position,C,",-64.96,beach`,
    ])
    expect run_command("check list.csv")
      == refused(1, ["list.csv:3: a quote opens a note that runs on into the records below"])
  })
}

// The joints are at one place, so the chart can't show that 2 m is too little.
test "a comma in a cable length doesn't turn 2,300 m into 2 m" with scenarios {
  with_tool(() => {
    write_lines("comma.csv", [
      "cut,St Thomas,32280,32280",
      "position,RJ1,18.0650,-64.9350",
      "segment,,2,300",
      "position,RJ2,18.0650,-64.9350",
    ])
    expect run_command("splice cable.csv comma.csv -o out") == refused(1, [
      "comma.csv:3: 2,300 looks like a comma in a number. If 300 is a note, filling in ROUTE keeps it as one",
    ])
    expect read_file("out") is none
  })
}

test "decimal commas don't move a list or a repair" with scenarios {
  with_tool(() => {
    remedy = "is a note, writing the longitude with a point keeps it as one"
    africa = "34,-64 looks like a decimal comma. If -64 {remedy}"
    write_lines("list.csv", [
      "position,A,18,34,-64,97", "segment,,120000", "position,B,17,34,-64,89",
    ])
    expect run_command("check list.csv")
      == refused(1, ["list.csv:1: {africa}", "list.csv:3: {africa}"])

    write_file("comma.csv", repair.utf8_lossy().replace("-64.9170", "-64,9170"))
    expect run_command("splice cable.csv comma.csv -o out")
      == refused(1, ["comma.csv:5: -64,9170 looks like a decimal comma. If 9170 {remedy}"])
    expect read_file("out") is none
  })
}

test "numbers and prose can still be notes, and a file can still end in one" with scenarios {
  with_tool(() => {
    note = "\"Surveyed in 2019.\nPosition unconfirmed, as laid\nsegments, 2, 3\""
    lines = [
      "position,West,0,0.0,12",
      "segment,,1200,{note}",
      "position,Mid,0,0.01,-450",
      "segment,,1200",
      "position,East,0,0.02,",
    ]
    write_file("list.csv", lines.join("\n"))
    list = printed([
      "length,2400",
      "removed,Mid",
      "position,West,0,0.0,12",
      "segment,1113,1200,{note}",
      "position,AC1,0,0.01,-450",
      "segment,1113,1200",
      "position,East,0,0.02,",
    ])
    expect run_command("rename list.csv Mid AC1")
      == CommandResult { ..list, stderr: "renamed: Mid to AC1\n" }

    cut_in_note = "position,West,0,0,beach,12\nsegment,,1200\nposition,East,0,0.01,beach man"
    write_file("list.csv", "length,1200\n{cut_in_note}")
    expect run_command("check list.csv") == printed([
      "West to East: 2 positions",
      "route distance: 1113 m",
      "cable length: 1200 m",
      "slack: 87 m (7.82%)",
    ])
  })
}
