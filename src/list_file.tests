import ./earth { Place }
import ./list_writer { write }
import ./names
import ./records { Invalid }
import ./samples { file_of, problems_in }

// These two are 1,113 m apart.
pub const west = "position,A,0,-66"
pub const east = "position,B,0,-65.99"

fn list_problems(lines: [Str]) -> List<Text> { problems_in(file_of(lines), text => read(text)) }

test "route distance and cable length are kept apart" {
  list = read("{west}\nsegment,1113,1150,DA\n{east}\nsegment,1100,1200\nposition,C,0.01,-65.99\n")
  expect list.route_distance() == 2213 and list.cable_length() == 2350
  expect list.positions.map(position => position.name) == ["A", "B", "C"]
  expect list.segments[0].notes == ["DA"]
}

test "a spreadsheet's export is read" {
  list = read(
    "\u{feff}Position, A ,0.00000004, -66,\r\n,,,,\r\n\r\nSEGMENT, 1113 ,1150,,\r\n{east},\"x, y\"\r\n"
  )
  expect list.positions[0].name == "A" and list.cable_length() == 1150
}

test "records must alternate, from one position to another" {
  segment = "segment,1113,1150"
  expect list_problems([]) == ["0: expected at least two positions and a segment"]
  expect list_problems([west]) == ["0: expected at least two positions and a segment"]
  expect list_problems([west, "", east]) == ["3: a segment is missing before this position"]
  expect list_problems([west, segment, segment, east])
    == ["3: a position is missing before this segment"]
  expect list_problems([segment, west, segment]) == [
    "1: a position is missing before this segment",
    "3: a position is missing after this segment",
  ]
  expect list_problems([west, "segmnet,1,1", east])
    == [`2: expected "position" or "segment", not "segmnet"`]
}

test "every record that can't be read is reported" {
  expect list_problems([
    "position,A,91,0",
    "segment,1.5,2",
    "position,B,0,66W",
    "segment,1,-2",
    "position, ,0,0",
    "segment,1",
    "position,\"C\nD\",0,0",
    "segment,1,1000000001",
    "position,E,nan,0",
  ])
    == [
      `1: latitude must be decimal degrees from -90 to 90, not "91"`,
      `2: route distance must be a whole number of meters, not "1.5"`,
      `3: longitude must be decimal degrees from -180 to 180, not "66W"`,
      `4: cable length must be a whole number of meters, not "-2"`,
      "5: a position needs a name, with no control characters",
      `6: cable length must be a whole number of meters, not ""`,
      "7: a position needs a name, with no control characters",
      "9: a segment can't be longer than 1,000,000,000 m",
      `10: latitude must be decimal degrees from -90 to 90, not "nan"`,
    ]
}

test "a file must be CSV text" {
  expect list_problems([west, "segment,\"1"]) == ["2: a quote isn't closed"]
  expect read([0xff]) fails Invalid { .. }
}

test "a file that ends in a longitude may be cut short" {
  cut_short = "the file ends in a longitude, so it may be cut short. If it's whole, end the line"
  last = each(east, "{east} ", "POSITION,B,0,-6", "position,B,0,", `position,B,0,"-65.99"`)
  above = each("{west},\"two\nlines\"\nsegment,1113,1150\n", "length,1150\n\r\n,,\n")
  expect read("{above}{last}") fails records.invalid(4, cut_short)
}

test "any other file may lack its last line ending" {
  rest = each(",", ",beach man", `,"beach"`, "\n ", "\r\n,,,", "\n\"\"")
  expect read("{west}\nsegment,1113,1150\n{east}{rest}").cable_length() == 1150
}

test "a name that's only invisible spaces is no name" {
  name = each("\u{a0}", "\u{200b}", " \u{3000} \u{feff}")
  expect list_problems([west, "segment,1113,1150", "position,{name},0,-65.99"])
    == ["3: a position needs a name, with no control characters"]
}

test "a name is used once, in any case" {
  expect list_problems([west, "segment,1113,1150", "position,a,0,-65.99"])
    == ["3: the name a is already used on line 1"]
}

test "a segment has at least as much cable as route" {
  expect list_problems([west, "segment,1113,1113", east]).is_empty()
  expect list_problems([west, "segment,1113,1112", east])
    == ["2: the cable length, 1112 m, is less than the route distance, 1113 m"]
}

test "a route distance is within 1% plus 20 m of the chart's" {
  expect list_problems([west, "segment,{each(1082, 1144)},2000", east]).is_empty()
  wrong = each(1081, 1145)
  expect list_problems([west, "segment,{wrong},2000", east])
    == ["2: the route distance is {wrong} m, but A and B are 1113 m apart"]
}

test "an empty route distance comes from the chart" {
  expect read("{west}\nsegment,,1150\n{east}\n").route_distance() == 1113
  expect read("{west}\nsegment,,1082\n{east}\n").route_distance() == 1082
  expect list_problems([west, "segment,,1081", east])
    == ["2: the cable length is 1081 m, but A and B are 1113 m apart"]
}

test "a stated length has to be exactly the segments' cable" {
  cable = "{west}\nsegment,1113,1150\n{east}\n"
  expect read("{each("length,1150", " LENGTH , 01150 ,, ")}\n{cable}") == read(cable)
  wrong = each(0, 1113, 1149, 1151, Int.max_value())
  expect list_problems(["", "length,{wrong}", cable])
    == ["2: the length is {wrong} m, but the segments have 1150 m of cable"]
}

test "a length is one number, before any other record" {
  (length, segment) = ("length,1150", "segment,1113,1150")
  misplaced = "a length can only be a list's first record, or follow a repair's cut"
  expect list_problems([length, length, west, segment, east]) == ["2: {misplaced}"]
  expect list_problems([west, length, segment, east]) == ["2: {misplaced}"]
  expect list_problems([west, segment, east, length]) == ["4: {misplaced}"]
  expect list_problems([length, segment, east]) == ["2: a position is missing before this segment"]
  expect list_problems(["length,0", west]) == ["0: expected at least two positions and a segment"]
  expect list_problems([each("length,1,150", "length,1150,,m"), west, segment, east])
    == ["1: expected only length,METERS, with no commas in the number"]
  cell = each("", "-1", "1150.0", "9223372036854775808")
  expect list_problems(["length,{cell}", west, segment, east])
    == ["1: the length must be a whole number of meters, not \"{cell}\""]
}

test "a length is read with the other cells, and compared only if there's no other mistake" {
  expect list_problems(["length,x", west, "segment,1113,y", east]) == [
    `1: the length must be a whole number of meters, not "x"`,
    `3: cable length must be a whole number of meters, not "y"`,
  ]
  expect list_problems(["length,5", west, "segment,1113,1112", east])
    == ["3: the cable length, 1112 m, is less than the route distance, 1113 m"]
}

test "removed names are kept in order, and written without spaces around them" {
  cable = "{west}\nsegment,1113,1150\n{east}\n"
  list = read(
    "{each("", "length,1150\n")}REMOVED, Old joint ,,\nremoved,\"\u{a0}J, \"\"2\"\"\"\n{cable}"
  )
  expect list.removed == ["Old joint", `J, "2"`] and list.positions.size == 2
  expect write(list) == "length,1150\nremoved,Old joint\nremoved,\"J, \"\"2\"\"\"\n{cable}"
}

test "removed names come after any length, and before the first position" {
  (removed, segment) = ("removed,X", "segment,1113,1150")
  misplaced = "removed names go at the top of a list, after any length"
  expect list_problems([west, removed, segment, east]) == ["2: {misplaced}"]
  expect list_problems([west, segment, east, removed]) == ["4: {misplaced}"]
  expect list_problems([removed, "length,1150", west, segment, east])
    == ["2: a length can only be a list's first record, or follow a repair's cut"]
  expect list_problems([removed, segment, east]) == ["2: a position is missing before this segment"]
  expect list_problems([removed, west]) == ["0: expected at least two positions and a segment"]
}

test "a removed name follows the rules for names" {
  expect list_problems([
    "length,5",
    "removed",
    "removed,\u{200b}",
    "removed,X\u{1b}",
    "removed,X,note",
    "removed,Y",
    "removed, y\u{a0}",
    "removed,b",
    west,
    "segment,1113,1150",
    east,
  ])
    == [
      "2: a position needs a name, with no control characters",
      "3: a position needs a name, with no control characters",
      "4: a position needs a name, with no control characters",
      "5: expected only removed,NAME",
      "7: the name y is already used on line 6",
      "11: the name B is already used on line 8",
    ]
}

test "no kind of space is kept around a removed name, or is a name by itself" {
  cable = "{west}\nsegment,1113,1150\n{east}\n"
  for code in 0..0x10000 {
    space = Char.of(u32(code)) else continue
    if not space.is_space() { continue }
    expect read("removed,\"{space}\"\n{cable}") fails Invalid { .. }
    list = read("removed,\"{space} X {space}\"\n{cable}") catch _ { continue }
    expect list.removed == ["X"]
  }
}

table Padding | text: Str {
  nothing     | ""
  space       | " "
  no_break    | " \u{a0} "
  wide        | "\u{3000}"
  zero_width  | "\u{200b} "
  separator   | "\u{2028}"
}

test "any position's name can be remembered, and can't then be used" (
  core: Text,
  before: Padding,
  after: Padding,
) {
  name = "\"{before.text}{core.replace("\"", "\"\"")}{after.text}\""
  text = "position,{name},0,-66\nsegment,1113,1150\nposition,East shore,0,-65.99\n"
  named = read(text) catch _ { return }
  list = read(
    "removed,{name}\nposition,West shore,0,-66\nsegment,1113,1150\nposition,East shore,0,-65.99\n"
  )
  expect list.removed == [names.trimmed(named.positions[0].name)]
  expect read(write(list)) == list
  expect read("removed,{name}\n{text}") fails Invalid { .. }
}

test "a damaged list is read or refused, and never panics" (at: u16, byte: u8?) {
  var bytes =
    copy "{west},\"a, b\"\nsegment,1113,1150,DA\n{east}\nsegment,,9\nposition,C,0,-65.99\n".bytes
  index = Int(at) % bytes.size
  if byte is some(value) { bytes[index] = value } else { bytes.truncate(index) }
  _ = read(bytes) catch e { expect not e.problems.is_empty() }
}

// What a person might type after a record, with no thought for CSV's quoting.
table TypedNote | text: Str {
  nothing       | ""
  plain         | ",buried"
  ditto         | `,"`
  second_ditto  | `,450,"`
  quoted        | `,"rock, then sand"`
  unclosed      | `,"rock`
  inches        | `,duct of 6"`
  doubled       | `,""`
}

table Spelling | position: Str | segment: Str {
  lower        | "position"    | "segment"
  capital      | "Position"    | "SEGMENT"
  indented     | "  position " | "\tsegment"
}

// All the positions are in one place, so the chart can't give away a missing line.
test "whatever notes are typed, a list that's accepted has every line" (
  first: TypedNote,
  rest: List<(TypedNote, TypedNote)>,
  spelling: Spelling,
  is_crlf: Bool,
) {
  var lines: List<Text> = ["position,P0,18,-65.0{first.text}"]
  for index, (on_segment, on_position) in rest {
    lines.push("{spelling.segment},,100{on_segment.text}")
    lines.push("{spelling.position},P{index + 1},18,-65.0{on_position.text}")
  }

  ending = if is_crlf { "\r\n" } else { "\n" }
  list = read("{lines.join(ending)}{ending}") catch _ { return }
  expect list.positions.size == rest.size + 1 and list.cable_length() == 100 * rest.size
}

// Each line of a list has four cells after its kind, and any of them may be a ditto mark.
const typed_out = [
  ["A", "18.0", "-65.0", "sand"],
  ["0", "100", "armor", "buried"],
  ["B", "18.0", "-65.0", "sand"],
  ["0", "100", "armor", "buried"],
  ["C", "18.0", "-65.0", "sand"],
  ["0", "100", "armor", "buried"],
  ["D", "18.0", "-65.0", "sand"],
]

// This tries every way to put them in three lines that follow each other, which is enough to hide a
// position and a segment.
test "wherever ditto marks are typed, a list that's accepted has every line" {
  (first, spelling, ending) = (each(0..5), each(Spelling.all), each("\n", "\r\n"))
  for dittos in 0..4096 {
    var text = ""
    for index, cells in typed_out {
      text.add(if index % 2 == 0 { spelling.position } else { spelling.segment })
      for column, cell in cells {
        bit = 4 * (index - first) + column
        text.add(if 0 <= bit < 12 and ((dittos >> bit) & 1) == 1 { `,"` } else { ",{cell}" })
      }

      text.add(ending)
    }

    list = read(text) catch _ { continue }
    expect list.positions.map(position => position.name) == ["A", "B", "C", "D"]
    expect list.cable_length() == 300
  }
}

// From 100,000 m on, a comma passes, since the digits before it are a likely length themselves.
type GroupedMeters = Int where 1000 <= it < 100_000

// Both ends are in one place, so the chart can't give away a short length.
fn coil(segment: Str) -> Text { file_of(["position,A,18,-65", segment, "position,B,18,-65"]) }

test "with or without a comma, a cable length is never read as another" (
  meters: GroupedMeters,
  note: TypedNote,
  spelling: Spelling,
) {
  typed = meters.with_commas().replace(",", each(",", ", ", ""))
  text = coil("{spelling.segment},{each("", " ")},{typed}{note.text}")
  list = read(text) catch _ { return }
  expect list.cable_length() == meters
}

test "any other number after a cable length is a note" {
  (cells, cable, note) = each(
    ("0,2,300", 2, "300"),
    (",100,300", 100, "300"),
    (",002,300", 2, "300"),
    (",2,30", 2, "30"),
    (",2,3000", 2, "3000"),
    (",2,-30", 2, "-30"),
    (",2,30m", 2, "30m"),
    (",2,,300", 2, ""),
  )
  segment = read(coil("segment,{cells}")).segments[0]
  expect segment.cable == cable and segment.notes[0] == note
}

// Degrees as a person types them, with a point or a comma before any decimals.
type WholeDegrees = Int where -89 <= it <= 89
type Decimals = Int where 0 <= it <= 9999
data TypedDegrees { whole: WholeDegrees, decimals: Decimals? }

fn TypedDegrees.with_mark(self, mark: Str) -> Text {
  if @decimals is some(digits) { "{@whole}{mark}{digits}" } else { "{@whole}" }
}

// The cable reaches anywhere, so the chart can't give away a wrong place.
fn place_in(cells: Str) -> Place {
  read(file_of([west, "segment,,30000000", "position,B,{cells}"])).positions[1].place
}

test "with points or commas, a position is never read as another place" (
  latitude: TypedDegrees,
  longitude: TypedDegrees,
  note: TypedNote,
) {
  meant = place_in("{latitude.with_mark(".")},{longitude.with_mark(".")}")
  typed = [latitude.with_mark(each(".", ",")), longitude.with_mark(each(".", ","))]
  place = place_in("{typed.join(each(",", ", "))}{note.text}") catch _ { return }
  expect place == meant
}

test "a number after a longitude with no point looks like a decimal comma" {
  longitude = each("-66", "3420")
  number = each("12", "-64.97", "+5", "5.", "-.5", "007", "\u{a0}12", "9".repeat(400))
  remedy = "If {number} is a note, writing the longitude with a point keeps it as one"
  expect list_problems(["position,A,0.0, {longitude} , {number} ", "segment,1113,1150", east])
    == ["1: {longitude},{number} looks like a decimal comma. {remedy}"]
}

test "anything else after a longitude is a note" {
  for note in [
    "",
    "-",
    ".",
    "+.",
    "1.2.3",
    "+-1",
    "1-",
    "- 1",
    "1 2",
    "1e3",
    "12 m",
    ",12",
    `"1,2"`,
  ] {
    expect place_in("18,-65,{note}") == place_in("18,-65")
  }

  expect place_in("18,{each("-65.0", "-65.")},{each("12", "-4.5")}") == place_in("18,-65")
}

test "no later line of a note may begin as a record does" {
  line =
    each("position,", "Position, depth unconfirmed", " \tSEGMENT ,x", "\u{a0}segment\u{a0},1,2")
  note = "\"Surveyed in 2019.{each("\n", "\r\n", "\r", "\n\nRelaid.\n")}{line}\""
  expect list_problems(["{west},{note}", "segment,1113,1150", east])
    == ["1: {records.runaway_note}"]
  expect list_problems([west, "segment,1113,1150,DA,{note}", east]) == ["2: {records.runaway_note}"]
}

test "a note that runs on is reported, even if it puts the other records out of order" {
  expect list_problems(["{west},\"", "segment,1113,1150,\"", east])
    == ["1: {records.runaway_note}", "3: a segment is missing before this position"]
  expect list_problems(["{west},\"", "segment,1113,1150", "{east},\""])
    == ["1: {records.runaway_note}", "0: expected at least two positions and a segment"]
  expect list_problems([west, west, "segment,1113,1150,\"", "{east},\""]) == [
    "2: a segment is missing before this position",
    "3: {records.runaway_note}",
    "3: a position is missing after this segment",
  ]
}

test "any other note may have several lines" {
  note = "Position, as laid.\nPosition unconfirmed, as laid\nsegment\nsegments, 2, 3\n1,2,3\n"
  list = read("{west},\"{note}\"\nsegment,1113,1150,\"{note}\"\n{east}\n")
  expect list.positions[0].cells[4] == note and list.segments[0].notes == [note]
}
