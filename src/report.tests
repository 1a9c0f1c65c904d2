import ./list_file

// There's a segment of 0 m between BJ and TJ.
const cable = """
  position,West,18.0000,-65.0000
  segment,4981,5000
  position,BJ,18.0450,-65.0000,"beach joint
  relaid 2019"
  segment,0,0,pigtail
  position,TJ,18.0450,-65.0000
  segment,1107,1151, DA ,,buried
  position,East,18.0550,-65.0000,,manhole
  """

fn lines_for(stretches: [(Int, Int)]) -> List<Text> {
  text = faults(list_file.read(cable), stretches.map(((start, end)) => Stretch { start, end }))
  text.lines().map(line => Text(line))
}

test "a stretch is described from the first shore, with its notes" {
  expect lines_for([(5000, 6151)]) == [
    "fault 1 of 1: 5000 m to 6151 m of cable from West, 0 m to 1151 m from East",
    "route distance: 4981 m to 6088 m from West",
    "middle: 18.049996, -65.000000",
    "start: 18.045000, -65.000000",
    "position: BJ at 18.045000, -65.000000 (beach joint relaid 2019)",
    "position: TJ at 18.045000, -65.000000",
    "cable: 1151 m (DA, buried)",
    "position: East at 18.055000, -65.000000 (manhole)",
    "end: 18.055000, -65.000000",
  ]
}

// A meter of the first segment is 0.000009 degrees.
test "faults are numbered, and a middle is rounded toward the first shore" {
  expect lines_for([(1, 2), (4, 4)]) == [
    "fault 1 of 2: 1 m to 2 m of cable from West, 6149 m to 6150 m from East",
    "route distance: 1 m to 2 m from West",
    "middle: 18.000009, -65.000000",
    "start: 18.000009, -65.000000",
    "cable: 1 m",
    "end: 18.000018, -65.000000",
    "fault 2 of 2: 4 m to 4 m of cable from West, 6147 m to 6147 m from East",
    "route distance: 4 m to 4 m from West",
    "middle: 18.000036, -65.000000",
    "start: 18.000036, -65.000000",
    "end: 18.000036, -65.000000",
  ]
}

test "notes are trimmed, and blank ones are dropped" {
  expect in_parentheses(["\u{a0}LW\r\n", "", "\t", " 1200 m deep "]) == " (LW, 1200 m deep)"
  expect in_parentheses([]) == ""
  expect in_parentheses(["", " ", "\u{a0}", "\u{200b}", "\u{1b}\u{7f}"]) == ""
}

test "a note can't add a line, or send commands to the terminal" {
  expect in_parentheses(["LW\ncable: 9 m"]) == " (LW cable: 9 m)"
  expect in_parentheses(["a\r\nb\tc\u{1b}[2Jd\u{85}e\u{2028}f\u{202e}é"]) == " (a  b c [2Jd e f é)"
}
