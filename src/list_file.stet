// Reads, checks and writes a route position list. README.md describes the format.
import csv
import ./earth { Degrees, Latitude, Longitude, Place }
import ./records { Invalid, Problem, Record }
import ./route { CableMeters, Position, Route, RouteMeters, Segment }

// A segment as it's written, before it has been checked against the positions at its ends.
data StatedSegment { route: RouteMeters?, cable: CableMeters, notes: List<Text> }

pub fn read(bytes: [u8]) -> Route { from_records(records.read(bytes)) }

pub fn write(list: Route) -> Text {
  var writer = csv.Writer.for_programs(',', line_ending: :lf)
  writer.write_row(list.positions[0].cells)
  for index, segment in list.segments {
    cells: List<Text> = ["segment", "{segment.route}", "{segment.cable}"]
    writer.write_row(cells + segment.notes)
    writer.write_row(list.positions[index + 1].cells)
  }

  writer.take_text()
}

// Each stage reports all that it finds, and runs only if the one before it found nothing.
pub fn from_records(rows: [Record]) -> Route {
  check_alternation(rows)

  var problems = List<Problem>(), positions = List<Position>(), stated = List<StatedSegment>()
  var lines_by_name = Map<Text, Int>()
  for index, row in rows {
    {
      if index % 2 == 0 {
        position = read_position(row)
        if lines_by_name.get(position.key()) is some(line) {
          fail row.problem("the name {position.name} is already used on line {line}")
        }

        lines_by_name[position.key()] = row.line
        positions.push(position)
      } else {
        stated.push(read_segment(row))
      }
    } catch problem {
      problems.push(problem)
    }
  }

  if not problems.is_empty() { fail Invalid { problems } }

  var segments = List<Segment>()
  for index, segment in stated {
    row = rows[2 * index + 1]
    segments.push(
      check_segment(row, segment, positions[index], positions[index + 1])
    ) catch problem {
      problems.push(problem)
    }
  }

  if not problems.is_empty() { fail Invalid { problems } }
  Route { positions, segments }
}

fn check_alternation(rows: [Record]) {
  var problems = List<Problem>(), previous = ""
  for row in rows {
    kind = row.kind()
    if kind != "position" and kind != "segment" {
      problems.push(row.problem("expected \"position\" or \"segment\", not \"{row.cell(0)}\""))
    } else if kind == previous {
      missing = if kind == "position" { "segment" } else { "position" }
      problems.push(row.problem("a {missing} is missing before this {kind}"))
    } else if kind == "segment" and row.line == rows[0].line {
      problems.push(row.problem("a position is missing before this segment"))
    }

    previous = kind
  }

  if rows.last() is some(row) and row.kind() == "segment" {
    problems.push(row.problem("a position is missing after this segment"))
  }

  if not problems.is_empty() { fail Invalid { problems } }
  if rows.size < 3 {
    fail records.invalid(none, "expected at least two positions and a segment")
  }
}

fn read_degrees(text: Str) -> Degrees? { Degrees.from_float(try text.to_float(), :half_even) }

fn read_position(row: Record) -> Position {
  name = row.cell(1)
  if name.is_empty() or name.chars.any(char => char.is_unsafe_to_print() or char is '\n' | '\t') {
    fail row.problem("a position needs a name, with no control characters")
  }

  latitude = (if read_degrees(row.cell(2)) is some(angle) { Latitude.of(angle) } else { none })
    else fail row.problem("latitude must be decimal degrees from -90 to 90, not \"{row.cell(2)}\"")
  longitude = (if read_degrees(row.cell(3)) is some(angle) { Longitude.of(angle) } else { none })
    else fail row.problem(
      "longitude must be decimal degrees from -180 to 180, not \"{row.cell(3)}\""
    )
  Position { name, place: Place { latitude, longitude }, cells: row.cells }
}

fn read_segment(row: Record) -> StatedSegment {
  too_long = "a segment can't be longer than {route.max_segment_meters.with_commas()} m"
  var distance: RouteMeters? = none
  if not row.cell(1).is_empty() {
    distance = RouteMeters.of(row.meters(1, "route distance")) else fail row.problem(too_long)
  }

  cable = CableMeters.of(row.meters(2, "cable length")) else fail row.problem(too_long)
  StatedSegment { route: distance, cable, notes: copy row.cells[3..] }
}

fn check_segment(row: Record, stated: StatedSegment, from: Position, to: Position) -> Segment {
  charted = earth.distance(from.place, to.place)
  apart = "{from.name} and {to.name} are {charted} m apart"
  distance = stated.route else {
    return route.charted_segment(from.place, to.place, stated.cable, stated.notes)
      else fail row.problem("the cable length is {stated.cable} m, but {apart}")
  }

  if stated.cable < Int(distance) {
    fail row.problem(
      "the cable length, {stated.cable} m, is less than the route distance, {distance} m"
    )
  }

  if not route.agrees_with_chart(distance, charted) {
    fail row.problem("the route distance is {distance} m, but {apart}")
  }

  Segment { route: distance, cable: stated.cable, notes: stated.notes }
}
