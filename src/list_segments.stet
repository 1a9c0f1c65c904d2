// Reads a list's segments, and checks their lengths against the positions at their ends.
import ./earth
import ./list_format { describes_cable, describes_segment, has_comma_in_cable }
import ./position { Position }
import ./records { Invalid, Problem, Record, cell_at, meters_in }
import ./route { CableMeters, Notes, Route, RouteMeters, Segment }

// A segment as it's written, before it has been checked against the positions at its ends.
pub data StatedSegment { route: RouteMeters?, cable: CableMeters, notes: Notes }

pub spec fn is_stated(cells: [Text], stated: StatedSegment) -> Bool {
  cells.size >= 3
    and meters_in(cells, 2) == Int(stated.cable)
    and cells[3..] == stated.notes
    and not has_comma_in_cable(cells)
    and if stated.route is some(distance) {
      not cell_at(cells, 1).is_empty() and meters_in(cells, 1) == Int(distance)
    } else {
      cell_at(cells, 1).is_empty()
    }
}

spec fn fits(meters: Int?) -> Bool {
  meters is some(length) and length <= route.max_segment_meters
}

pub fn read(row: Record) -> StatedSegment {
  claim if succeeds { is_stated(row.cells, result) }
  claim if fits(meters_in(row.cells, 2))
      and (cell_at(row.cells, 1).is_empty() or fits(meters_in(row.cells, 1)))
      and not has_comma_in_cable(row.cells)
      and not records.hides_record(row.cells[3..]) {
    succeeds
  }

  if has_comma_in_cable(row.cells) {
    remedy = "If {row.cell(3)} is a note, filling in ROUTE keeps it as one"
    fail row.problem("{row.cell(2)},{row.cell(3)} looks like a comma in a number. {remedy}")
  }

  too_long = "a segment can't be longer than {route.max_segment_meters.with_commas()} m"
  var distance: RouteMeters? = none
  if not row.cell(1).is_empty() {
    distance = RouteMeters.of(row.meters(1, "route distance")) else fail row.problem(too_long)
  }

  cable = CableMeters.of(row.meters(2, "cable length")) else fail row.problem(too_long)
  notes = Notes.of(copy row.cells[3..]) else fail row.problem(records.runaway_note)
  StatedSegment { route: distance, cable, notes }
}

pub fn check(rows: [Record], stated: [StatedSegment], positions: [Position]) -> List<Segment> {
  proved require positions.size == stated.size + 1 and rows.size == 2 * stated.size + 1
  proved require every i, segment in stated { is_stated(rows[2 * i + 1].cells, segment) }
  claim if succeeds { route.is_charted(positions, result) }
  claim if succeeds {
    every i in 0..stated.size {
      describes_segment(rows[2 * i + 1].cells, result[i], positions[i], positions[i + 1])
    }
  }

  claim every list: Route {
    if describes_cable(rows, list) and positions == list.positions {
      succeeds and result == list.segments
    }
  }

  var problems = List<Problem>(), segments = List<Segment>()
  for index, segment in stated {
    invariant if problems.is_empty() {
      segments.size == index and every i in 0..index {
        route.spans(segments[i], positions[i].place, positions[i + 1].place)
          and describes_segment(rows[2 * i + 1].cells, segments[i], positions[i], positions[i + 1])
      }
    }

    invariant every list: Route {
      if describes_cable(rows, list) and positions == list.positions {
        problems.is_empty() and segments == list.segments[..index]
      }
    }

    row = rows[2 * index + 1]
    segments.push(
      check_segment(row, segment, positions[index], positions[index + 1])
    ) catch problem {
      problems.push(problem)
    }
  }

  if not problems.is_empty() { fail Invalid { problems } }
  segments
}

fn check_segment(row: Record, stated: StatedSegment, from: Position, to: Position) -> Segment {
  proved require is_stated(row.cells, stated)
  claim if succeeds {
    route.spans(result, from.place, to.place) and describes_segment(row.cells, result, from, to)
  }

  claim every segment: Segment {
    if route.spans(segment, from.place, to.place)
        and describes_segment(row.cells, segment, from, to) {
      succeeds and result == segment
    }
  }

  charted = earth.distance(from.place, to.place)
  apart = "{from.name} and {to.name} are {charted} m apart"
  distance = stated.route else {
    return route.charted_segment(from.place, to.place, stated.cable, stated.notes)
      else fail row.problem("the cable length is {stated.cable} m, but {apart}")
  }

  if stated.cable < Int(distance) {
    fail row.problem(
      "the cable length, {stated.cable} m, is less than the route distance, {distance} m"
    )
  }

  if not route.agrees_with_chart(distance, charted) {
    fail row.problem("the route distance is {distance} m, but {apart}")
  }

  Segment { route: distance, cable: stated.cable, notes: stated.notes }
}
