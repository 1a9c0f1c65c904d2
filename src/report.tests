import ./list_file
import ./samples { pigtail }

fn lines_for(stretches: [(Int, Int)]) -> List<Text> {
  text = faults(list_file.read(pigtail), stretches.map(((start, end)) => Stretch { start, end }))
  text.lines().map(line => Text(line))
}

// A meter of the first segment is 0.000009 degrees.
test "faults are numbered, and a middle is rounded toward the first shore" {
  expect lines_for([(1, 2), (4, 4)]) == [
    "fault 1 of 2: 1 m to 2 m of cable from West, 6149 m to 6150 m from East",
    "route distance: 1 m to 2 m from West",
    "middle: 18.000009, -65.000000",
    "start: 18.000009, -65.000000",
    "cable: 1 m",
    "end: 18.000018, -65.000000",
    "fault 2 of 2: 4 m to 4 m of cable from West, 6147 m to 6147 m from East",
    "route distance: 4 m to 4 m from West",
    "middle: 18.000036, -65.000000",
    "start: 18.000036, -65.000000",
    "end: 18.000036, -65.000000",
  ]
}

test "notes are trimmed, and blank ones are dropped" {
  expect in_parentheses(["\u{a0}LW\r\n", "", "\t", " 1200 m deep "]) == " (LW, 1200 m deep)"
  expect in_parentheses([]) == ""
  expect in_parentheses(["", " ", "\u{a0}", "\u{200b}", "\u{1b}\u{7f}"]) == ""
}

test "a note can't add a line, or send commands to the terminal" {
  expect in_parentheses(["LW\ncable: 9 m"]) == " (LW cable: 9 m)"
  expect in_parentheses(["a\r\nb\tc\u{1b}[2Jd\u{85}e\u{2028}f\u{202e}é"]) == " (a  b c [2Jd e f é)"
}
