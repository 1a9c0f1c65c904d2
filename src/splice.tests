import ./fault
import ./list_file
import ./list_writer
import ./samples { Few, SampleSegment, list_of }

// P0 to P3, with 357 m of cable on each 333 m of route.
fn three_segments() -> Route {
  list_of(List.filled(3, SampleSegment { steps: 3, slack: 3 }))
}

// Two joints, each where the list puts its end of the cut, and `extra` meters more than is removed.
fn repair_of(list: Route, cut: Cut, extra: Int) -> Repair {
  places = [cut.start, cut.end].map(
    distance => (fault.locate(list, cut.shore, distance) else panic("it's on the cable")).place
  )
  cable = cut.end - cut.start + extra
  Repair {
    cut,
    laid: list_file.read("position,X,{places[0]}\nsegment,,{cable},new\nposition,Y,{places[1]}\n"),
  }
}

// Each position's name, and between them each segment's note and cable length.
fn outline(list: Route) -> Text {
  var text = list.positions[0].name
  for index, segment in list.segments {
    text.add(" {segment.notes[0]}:{segment.cable} {list.positions[index + 1].name}")
  }

  text
}

fn after_cut(shore: Shore, start: Int, end: Int) -> Text {
  list = three_segments()
  outline(apply(list, repair_of(list, Cut { shore, start, end }, 50)).revised)
}

test "a cut inside one segment leaves a stub on each side" {
  expect after_cut(:first, 400, 500) == "P0 S0:357 P1 S1:43 X new:150 Y S1:214 P2 S2:357 P3"
  expect after_cut(:first, 400, 400) == "P0 S0:357 P1 S1:43 X new:50 Y S1:314 P2 S2:357 P3"
}

test "a repair that's measured from the last shore is turned round" {
  expect after_cut(:last, 100, 400) == "P0 S0:357 P1 S1:314 Y new:350 X S2:100 P3"
}

test "a joint replaces a position that's exactly at the cut, unless it's a shore" {
  expect after_cut(:first, 357, 714) == "P0 S0:357 X new:407 Y S2:357 P3"
  expect after_cut(:first, 356, 715) == "P0 S0:356 X new:409 Y S2:356 P3"
  expect after_cut(:first, 0, 1071) == "P0 S0:0 X new:1121 Y S2:0 P3"
}

test "a stub's route distance is charted to where its joint was laid" {
  laid = list_file.read("position,X,0,0.0005\nsegment,,300\nposition,Y,0,0.002\n")
  cut = Cut { shore: :first, start: 100, end: 200 }
  segments = apply(three_segments(), Repair { cut, laid }).revised.segments
  expect segments.map(segment => (Int(segment.route), segment.cable))
    == [(56, 100), (167, 300), (111, 157), (333, 357), (333, 357)]
}

test "a repair is refused if it's off the cable, or the old cable can't reach a joint" {
  list = three_segments()
  laid = repair_of(list, Cut { shore: :first, start: 100, end: 200 }, 50).laid
  expect apply(list, Repair {
    cut: Cut { shore: each(Shore.all), start: 100, end: 1072 },
    laid,
  }) fails :past_the_shore

  expect apply(list, Repair {
    cut: Cut { shore: :first, start: 50, end: 200 },
    laid,
  }) fails :out_of_reach(_, _, 50)

  expect apply(list, Repair {
    cut: Cut { shore: :first, start: 100, end: 250 },
    laid,
  }) fails :out_of_reach(_, _, 107)

  expect apply(list, Repair {
    cut: Cut { shore: :last, start: 100, end: 200 },
    laid,
  }) fails :out_of_reach(_, _, _)
}

test "a repair can't reuse a name, even one that it removes" {
  laid = list_file.read("position,X,0,0.002\nsegment,,300\nposition,p1,0,0.004\n")
  cut = Cut { shore: :first, start: 300, end: 400 }
  expect apply(three_segments(), Repair { cut, laid }) fails :name_in_use("p1")
}

test "a repair can't use a removed name, wherever its cut is" {
  list = three_segments()
  revised = apply(list, repair_of(list, Cut { shore: :last, start: 300, end: 800 }, 50)).revised
  expect revised.removed == ["P1", "P2"]

  laid = list_file.read("position,Z,0,0\nsegment,,300\nposition, p2 ,0,0\n")
  cut = Cut { shore: :first, start: 0, end: each(0, 5000) }
  expect apply(revised, Repair { cut, laid }) fails :name_removed("p2")
}

// This lists the cable a meter at a time, by each meter's note, with the names in between.
fn unrolled(list: Route) -> List<Text> {
  var items: List<Text> = ["at {list.positions[0].name}"]
  for index, segment in list.segments {
    items.grow_by(segment.cable, segment.notes[0])
    items.push("at {list.positions[index + 1].name}")
  }

  items
}

test "matches cutting the cable a meter at a time" (
  first: SampleSegment,
  rest: List<SampleSegment>,
  shore: Shore,
  picks: (u16, u16),
  at_positions: (Bool, Bool),
  extra: Few,
) {
  list = list_of([first] + rest)
  var items = unrolled(list), marks = List<Int>(), length = 0
  if shore is :last { items.reverse() }
  for item in items {
    if item.starts_with("at ") { marks.push(length) } else { length += 1 }
  }

  ends = [(picks.0, at_positions.0), (picks.1, at_positions.1)]
    .map(((pick, at_position)) => if at_position {
      marks[Int(pick) % marks.size]
    } else {
      Int(pick) % (length + 1)
    })
    .sorted()
  (start, end) = (ends[0], ends[1])

  var before = copy items[..1], after = List<Text>(), lost = List<Text>(), passed = 0
  for item in items[1..items.size - 1] {
    is_position = item.starts_with("at ")
    if passed < start {
      before.push(item)
    } else if passed > end or (passed == end and not is_position) {
      after.push(item)
    } else if is_position {
      lost.push(item)
    }

    if not is_position { passed += 1 }
  }

  var expected = before + ["at X"]
  expected.grow_by(end - start + extra, "new")
  expected = expected + ["at Y"] + after + [items[items.size - 1]]
  if shore is :last {
    expected.reverse()
    lost.reverse()
  }

  repair = repair_of(list, Cut { shore, start, end }, extra)
  spliced = apply(list, repair)
  expect unrolled(spliced.revised) == expected
  expect spliced.removed.map(position => "at {position.name}") == lost
  expect list_file.read(list_writer.write(spliced.revised)) == spliced.revised
  expect apply(spliced.revised, repair) fails :name_in_use("X")
}
