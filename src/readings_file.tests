import ./list_file
import ./route { Shore }
import ./samples { problems_in }

// The joint BJ is 5,000 m from West, and 1,151 m from East. TJ is at the same spot.
const cable = """
  removed,Old joint
  position,West,18.0000,-65.0000
  segment,4981,5000
  position,BJ,18.0450,-65.0000
  segment,0,0
  position,TJ,18.0450,-65.0000
  segment,1107,1151
  position,East,18.0550,-65.0000

  """

fn seen_in(text: Str) -> List<(Int, Shore, Int, Int)> {
  read(text, list_file.read(cable))
    .map(seen => (seen.line, seen.toward, seen.stretch.start, seen.stretch.end))
}

test "a reading starts from any position, toward either shore" {
  expect seen_in("reading,West,East,1007,0,0.7%") == [(1, :last, 1000, 1000)]
  expect seen_in("reading,East,West,100,10,0%") == [(1, :first, 6041, 6061)]
  expect seen_in("reading,BJ,West,100,10,0%\nreading,TJ,East,100,10,0%")
    == [(1, :first, 4890, 4910), (2, :last, 5090, 5110)]
}

test "readings can come from a spreadsheet" {
  expect seen_in("\u{feff},,,,,,,\r\nReading, west\u{a0},EAST, 5035 ,0, 0.70% ,,\r\n")
    == [(2, :last, 5000, 5000)]
}

test "a file needs a reading, and has nothing else" {
  expect problems_in(each("", ",,\n\n"), seen_in)
    == ["0: expected at least one reading,FROM,TOWARD,METERS,ERROR,EXCESS"]
  expect problems_in("length,6151\nreading,West,East,1,1,0%", seen_in)
    == [`1: expected "reading", not "length"`]
}

test "a reading is from a position, toward another that's a shore" {
  expect problems_in("reading,North,East,1,1,0%", seen_in)
    == [`1: the list has no position named "North"`]
  expect problems_in("reading", seen_in) == [`1: the list has no position named ""`]
  expect problems_in("reading,West,BJ,1,1,0%", seen_in)
    == [`1: "BJ" isn't a shore of this cable, which runs from West to East`]
  shore = each("West", "East")
  expect problems_in("reading,{shore},{shore.lower_ascii()},0,0,0%", seen_in)
    == ["1: a reading from {shore} has to be toward the other shore"]
}

test "a removed name is said to have been removed, or renamed" {
  expect problems_in("reading,{each("OLD JOINT,East", "West,OLD JOINT")},1,1,0%", seen_in)
    == ["1: a position named OLD JOINT was removed from the list, or renamed"]
}

test "a reading and its error are whole meters, up to a billion" {
  expect seen_in("reading,West,East,1000000000,1000000000,10%") == [(1, :last, 0, 6151)]
  expect problems_in("reading,West,East,1000000001,1000000000,0%", seen_in)
    == ["1: the reading can't be more than 1,000,000,000 m"]
  expect problems_in("reading,West,East,1,1000000001,0%", seen_in)
    == ["1: the error can't be more than 1,000,000,000 m"]

  cell = each("", "-1", "+1", "1.5", "1,000", "99999999999999999999")
  expect problems_in("reading,West,East,\"{cell}\",1,0%", seen_in)
    == ["1: the reading must be a whole number of meters, not \"{cell}\""]
  expect problems_in("reading,West,East,1,\"{cell}\",0%", seen_in)
    == ["1: the error must be a whole number of meters, not \"{cell}\""]
}

test "every excess from 0% to 10% is read exactly" {
  for hundredths in 0..=1000 {
    expect excess_in("{hundredths / 100}.{(hundredths % 100).zero_pad(2)}%")?.units == hundredths
  }

  for (cell, hundredths) in [("0%", 0), ("0.7%", 70), (".7%", 70), ("07%", 700), ("10%", 1000)] {
    expect excess_in(cell)?.units == hundredths
  }
}

test "any other excess is refused" {
  cell = each(
    "",
    "%",
    ".%",
    "0",
    "0.7",
    "0.7 %",
    "0.7%%",
    "0,7%",
    "1.2.%",
    "10.01%",
    "-0%",
    "+1%",
    "1e0%",
    "0.705%",
    "0.700%",
    "99999999999999999999%",
  )
  expect problems_in("reading,West,East,1,1,\"{cell}\"", seen_in) == [
    "1: the excess must be from 0% to 10%, with two decimals at most and a % sign, not \"{cell}\"",
  ]
}

test "a comma in any number is refused" {
  expect problems_in(
    "reading,West,East,{each("2,300,5,0%", "2300,1,000,0%", "2300,5,0,7%")}",
    seen_in,
  ) == ["1: expected only reading,FROM,TOWARD,METERS,ERROR,EXCESS, with no commas in the numbers"]
}

test "a reading that's all past its shore is a mistake" {
  expect seen_in("reading,BJ,East,1161,10,0%") == [(1, :last, 6151, 6151)]
  expect problems_in("reading,BJ,East,1162,10,0%", seen_in)
    == ["1: the fault is at least 1152 m of cable from BJ, but East is only 1151 m away"]
  expect problems_in("reading,BJ,West,5600,0,10%", seen_in)
    == ["1: the fault is at least 5090 m of cable from BJ, but West is only 5000 m away"]
}

test "every mistaken record is reported, whatever its kind of mistake" {
  lines = [
    "reading,BJ,East,9000,0,0%",
    "reading,West,East,1,1,0%",
    "",
    "reading,North,East,1,1,0",
    "cut,West,1,2",
  ]
  expect problems_in(lines.join("\n"), seen_in) == [
    "1: the fault is at least 9000 m of cable from BJ, but East is only 1151 m away",
    `4: the list has no position named "North"`,
    `5: expected "reading", not "cut"`,
  ]
}
