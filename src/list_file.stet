// Reads, checks and writes a route position list. README.md describes the format.
import csv
import ./earth
import ./position { Position }
import ./records { Invalid, Problem, Record, kind_of }
import ./route { CableMeters, Route, RouteMeters, Segment }

// A segment as it's written, before it has been checked against the positions at its ends.
data StatedSegment { route: RouteMeters?, cable: CableMeters, notes: List<Text> }

pub fn read(bytes: [u8]) -> Route { from_records(records.read(bytes)) }

pub fn write(list: Route) -> Text {
  var writer = csv.Writer.for_programs(',', line_ending: :lf)
  writer.write_row(list.positions[0].cells)
  for index, segment in list.segments {
    cells: List<Text> = ["segment", "{segment.route}", "{segment.cable}"]
    writer.write_row(cells + segment.notes)
    writer.write_row(list.positions[index + 1].cells)
  }

  writer.take_text()
}

// Each stage reports all that it finds, and runs only if the one before it found nothing.
pub fn from_records(rows: [Record]) -> Route {
  check_alternation(rows)
  (positions, stated) = read_cells(rows)
  segments = check_segments(rows, stated, positions)
  Route(positions, segments)
}

fn read_cells(rows: [Record]) -> (List<Position>, List<StatedSegment>) {
  proved require alternates(rows)
  claim if succeeds {
    result.0.size == rows.size / 2 + 1 and result.1.size == rows.size / 2
  }

  claim if succeeds { route.has_unique_names(result.0) }

  var problems = List<Problem>(), positions = List<Position>(), stated = List<StatedSegment>()
  var lines_by_name = Map<Text, Int>()
  for index, row in rows {
    invariant if problems.is_empty() {
      positions.size == (index + 1) / 2 and stated.size == index / 2
    }

    invariant every position in positions { lines_by_name.has(position.key()) }
    invariant route.has_unique_names(positions)

    {
      if index % 2 == 0 {
        position = Position.read(row)
        if lines_by_name.get(position.key()) is some(line) {
          fail row.problem("the name {position.name} is already used on line {line}")
        }

        lines_by_name[position.key()] = row.line
        positions.push(position)
      } else {
        stated.push(read_segment(row))
      }
    } catch problem {
      problems.push(problem)
    }
  }

  if not problems.is_empty() { fail Invalid { problems } }
  (positions, stated)
}

fn check_segments(rows: [Record], stated: [StatedSegment], positions: [Position]) -> List<Segment> {
  proved require positions.size == stated.size + 1
  claim if succeeds { route.is_charted(positions, result) }

  var problems = List<Problem>(), segments = List<Segment>()
  for index, segment in stated {
    invariant if problems.is_empty() {
      segments.size == index and every i in 0..index {
        route.spans(segments[i], positions[i].place, positions[i + 1].place)
      }
    }

    row = rows[2 * index + 1]
    segments.push(
      check_segment(row, segment, positions[index], positions[index + 1])
    ) catch problem {
      problems.push(problem)
    }
  }

  if not problems.is_empty() { fail Invalid { problems } }
  segments
}

// Positions and segments take turns, from one position to another.
spec fn alternates(rows: [Record]) -> Bool {
  rows.size >= 3 and rows.size % 2 == 1 and every index, row in rows {
    kind_of(row.cells) == if index % 2 == 0 { "position" } else { "segment" }
  }
}

fn check_alternation(rows: [Record]) {
  claim succeeds == alternates(rows)

  var problems = List<Problem>(), previous = ""
  for index, row in rows {
    invariant if index > 0 { previous == kind_of(rows[index - 1].cells) } else { previous == "" }
    invariant problems.is_empty() == every i in 0..index {
      kind_of(rows[i].cells) == if i % 2 == 0 { "position" } else { "segment" }
    }

    kind = row.kind()
    if kind != "position" and kind != "segment" {
      problems.push(row.problem("expected \"position\" or \"segment\", not \"{row.cell(0)}\""))
    } else if kind == previous {
      missing = if kind == "position" { "segment" } else { "position" }
      problems.push(row.problem("a {missing} is missing before this {kind}"))
    } else if kind == "segment" and index == 0 {
      problems.push(row.problem("a position is missing before this segment"))
    }

    previous = kind
  }

  if rows.last() is some(row) and row.kind() == "segment" {
    problems.push(row.problem("a position is missing after this segment"))
  }

  if not problems.is_empty() { fail Invalid { problems } }
  if rows.size < 3 {
    fail records.invalid(none, "expected at least two positions and a segment")
  }
}

fn read_segment(row: Record) -> StatedSegment {
  too_long = "a segment can't be longer than {route.max_segment_meters.with_commas()} m"
  var distance: RouteMeters? = none
  if not row.cell(1).is_empty() {
    distance = RouteMeters.of(row.meters(1, "route distance")) else fail row.problem(too_long)
  }

  cable = CableMeters.of(row.meters(2, "cable length")) else fail row.problem(too_long)
  StatedSegment { route: distance, cable, notes: copy row.cells[3..] }
}

fn check_segment(row: Record, stated: StatedSegment, from: Position, to: Position) -> Segment {
  claim if succeeds { route.spans(result, from.place, to.place) }

  charted = earth.distance(from.place, to.place)
  apart = "{from.name} and {to.name} are {charted} m apart"
  distance = stated.route else {
    return route.charted_segment(from.place, to.place, stated.cable, stated.notes)
      else fail row.problem("the cable length is {stated.cable} m, but {apart}")
  }

  if stated.cable < Int(distance) {
    fail row.problem(
      "the cable length, {stated.cable} m, is less than the route distance, {distance} m"
    )
  }

  if not route.agrees_with_chart(distance, charted) {
    fail row.problem("the route distance is {distance} m, but {apart}")
  }

  Segment { route: distance, cable: stated.cable, notes: stated.notes }
}
