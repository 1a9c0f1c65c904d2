import ./samples { SampleSegment, list_of, problems_in }

const joints = "position,X,0,0\nsegment,,200\nposition,Y,0,0.001\n"

pub fn repair_from(text: Str) -> Repair {
  read(text, list_of([SampleSegment { steps: 3, slack: 3 }]))
}

test "a repair is a cut and a short list" {
  repair = repair_from("cut,P0,10,20\n{joints}")
  expect repair.cut == Cut { shore: :first, start: 10, end: 20 }
  expect repair.laid.cable_length() == 200
  expect repair_from("Cut, p1 ,7,7,,\n{joints}").cut == Cut { shore: :last, start: 7, end: 7 }
}

test "a mistake in the cut is refused" {
  expect problems_in("", repair_from) == ["0: a repair must begin with cut,SHORE,START,END"]
  expect problems_in(joints, repair_from) == ["1: a repair must begin with cut,SHORE,START,END"]
  expect problems_in("cut,P0,12,300,12,900\n{joints}", repair_from)
    == ["1: expected only cut,SHORE,START,END, with no commas in the numbers"]
  expect problems_in("cut,X,1,2\n{joints}", repair_from)
    == [`1: "X" isn't a shore of this cable, which runs from P0 to P1`]
  expect problems_in("cut,P0,-1,2\n{joints}", repair_from)
    == [`1: the cut's start must be a whole number of meters, not "-1"`]
  expect problems_in("cut,P0,1\n{joints}", repair_from)
    == [`1: the cut's end must be a whole number of meters, not ""`]
  expect problems_in("cut,P0,2,1\n{joints}", repair_from)
    == ["1: the cut starts at 2 m, which is after its end, 1 m"]
}

test "the joints and new cable are checked as a list is" {
  expect problems_in("cut,P0,1,2\n", repair_from)
    == ["0: expected at least two positions and a segment"]
  expect problems_in(
    "cut,P0,1,2\nposition,X,0,0\nsegment,111,110\nposition,Y,0,0.001\n",
    repair_from,
  ) == ["3: the cable length, 110 m, is less than the route distance, 111 m"]
  expect problems_in("cut,P0,1,2\n{joints}cut,P0,3,4\n{joints}", repair_from)
    == [`5: expected "position" or "segment", not "cut"`]
}

test "a repair's length comes straight after its cut, and is that of its new cable" {
  expect repair_from("cut,P0,10,20\nLength,200\n{joints}") == repair_from("cut,P0,10,20\n{joints}")
  expect problems_in("cut,P0,10,20\nlength,190\n{joints}", repair_from)
    == ["2: the length is 190 m, but the segments have 200 m of cable"]
  expect problems_in("length,200\ncut,P0,10,20\n{joints}", repair_from)
    == ["1: a repair must begin with cut,SHORE,START,END"]
  expect problems_in("cut,P0,10,20\n{joints}length,200\n", repair_from)
    == ["5: a length can only be a list's first record, or follow a repair's cut"]
}

test "a repair has no removed names" {
  expect problems_in("cut,P0,10,20\nlength,200\nRemoved,Z\n{joints}", repair_from)
    == ["3: only a list can have a removed name"]
}
