// Reads and checks a route position list. README.md describes the format.
part proofs/list_file

import ./earth
import ./list_format {
  alternates, cable_row_of, describes, describes_cable, describes_segment, ends_in_longitude,
  has_comma_in_cable, is_written, row_of, states_removed,
}
import ./list_order
import ./list_writer
import ./names { Key, Name, key_of }
import ./position { Position }
import ./records { Invalid, Problem, Record, cell_at, is_blank_from, kind_of, meters_in }
import ./route { CableMeters, Notes, Route, RouteMeters, Segment, cable_in }

// A segment as it's written, before it has been checked against the positions at its ends.
data StatedSegment { route: RouteMeters?, cable: CableMeters, notes: Notes }

spec fn is_stated(cells: [Text], stated: StatedSegment) -> Bool {
  cells.size >= 3
    and meters_in(cells, 2) == Int(stated.cable)
    and cells[3..] == stated.notes
    and not has_comma_in_cable(cells)
    and if stated.route is some(distance) {
      not cell_at(cells, 1).is_empty() and meters_in(cells, 1) == Int(distance)
    } else {
      cell_at(cells, 1).is_empty()
    }
}

pub fn read(bytes: [u8]) -> Route {
  claim every list: Route {
    if is_written(bytes, list) { succeeds and result == list }
  }

  rows = records.read(bytes)
  prove every list: Route {
    if is_written(bytes, list) { describes(rows, list) }
  } by {
    written_rows_describe(bytes, rows, list)
  }

  from_records(rows)
}

// Whatever list is written passes `check`, and reads back as the same list. This isn't a lemma,
// because a lemma would have to show that reading can't run out of memory.
pub fn reads_back(list: Route) -> Bool {
  claim succeeds and result

  read(list_writer.write(list)) == list
}

// Each stage fails with all the mistakes that it finds, so the later ones run only if it found
// none.
pub fn from_records(rows: [Record]) -> Route {
  // Records are accepted if and only if they describe a sound list, and then that's the result.
  claim if succeeds { describes(rows, result) }
  claim every list: Route {
    if describes(rows, list) { succeeds and result == list }
  }

  // Wherever a file states its length, it's accepted only with exactly that much cable.
  claim if succeeds {
    every row in rows {
      if kind_of(row.cells) == "length" { meters_in(row.cells, 1) == cable_in(result.segments) }
    }
  }

  check_ending(rows)
  sections = list_order.check(rows)

  var problems = List<Problem>(), length: Int? = none
  if sections.length is some(row) {
    { length = read_length(row) } catch problem { problems.push(problem) }
  }

  (removed, lines_by_name) = read_removed(sections.removed, edit problems)
  (positions, stated) = read_cells(sections.cable, lines_by_name, problems)
  segments = check_segments(sections.cable, stated, positions)
  list = Route(positions, segments, removed)
  if length is some(meters) { check_length(rows[0], meters, list) }
  list
}

fn check_ending(rows: [Record]) {
  if rows.last() is some(last) and ends_in_longitude(last) {
    fail records.invalid(
      last.line,
      "the file ends in a longitude, so it may be cut short. If it's whole, end the line",
    )
  }
}

fn check_length(row: Record, stated: Int, list: Route) {
  if stated != list.cable_length() {
    fail records.invalid(
      row.line,
      "the length is {stated} m, but the segments have {list.cable_length()} m of cable",
    )
  }
}

fn read_length(row: Record) -> Int {
  if not is_blank_from(row.cells, 2) {
    fail row.problem("expected only length,METERS, with no commas in the number")
  }

  row.meters(1, "the length")
}

// Returns the names, and the line of each by its key.
fn read_removed(rows: [Record], edit problems: List<Problem>) -> (List<Name>, Map<Key, Int>) {
  proved require every row in rows { kind_of(row.cells) == "removed" }
  claim route.are_distinct(result.0) and has_keys_of(result.1, result.0)
  claim if problems.is_empty() { (old problems).is_empty() and states_removed(rows, result.0) }
  claim every list: Route {
    if (old problems).is_empty() and states_removed(rows, list.removed) {
      problems.is_empty() and result.0 == list.removed
    }
  }

  var removed = List<Name>(), lines_by_name = Map<Key, Int>()
  for index, row in rows {
    invariant route.are_distinct(removed) and has_keys_of(lines_by_name, removed)
    invariant if problems.is_empty() {
      (old problems).is_empty() and states_removed(rows[..index], removed)
    }

    invariant every list: Route {
      if (old problems).is_empty() and states_removed(rows, list.removed) {
        problems.is_empty() and removed == list.removed[..index]
      }
    }

    {
      if not is_blank_from(row.cells, 2) { fail row.problem("expected only removed,NAME") }

      if not names.is_valid(row.cell(1)) { fail row.problem(names.invalid) }

      name = names.trimmed(row.cell(1))
      if lines_by_name.get(key_of(name)) is some(line) {
        fail row.problem(names.repeated(name, line))
      }

      lines_by_name[key_of(name)] = row.line
      removed.push(name)
    } catch problem {
      problems.push(problem)
    }
  }

  (removed, lines_by_name)
}

spec fn has_keys_of(lines_by_name: Map<Key, Int>, names: [Name]) -> Bool {
  (every name in names { lines_by_name.has(key_of(name)) }) and every key, _ in lines_by_name {
    any name in names { key_of(name) == key }
  }
}

// `removed` has the line of each removed name by its key. `earlier` has the mistakes in the cells
// above these rows, which are reported with their own.
fn read_cells(
  rows: [Record],
  removed: Map<Key, Int>,
  earlier: [Problem],
) -> (List<Position>, List<StatedSegment>) {
  proved require alternates(rows)
  claim if succeeds { earlier.is_empty() }
  claim if succeeds {
    result.0.size == rows.size / 2 + 1 and result.1.size == rows.size / 2
  }

  claim if succeeds { route.has_unique_names(result.0) }
  claim if succeeds {
    every position in result.0 { not removed.has(position.key()) }
  }

  claim if succeeds {
    every i, position in result.0 { position.cells == rows[2 * i].cells }
  }

  claim if succeeds {
    every i, segment in result.1 { is_stated(rows[2 * i + 1].cells, segment) }
  }

  claim every list: Route {
    if earlier.is_empty() and has_keys_of(removed, list.removed) and describes_cable(rows, list) {
      succeeds and result.0 == list.positions
    }
  }

  var problems = copy earlier, positions = List<Position>(), stated = List<StatedSegment>()
  var lines_by_name = Map<Key, Int>()
  for index, row in rows {
    invariant if problems.is_empty() {
      earlier.is_empty() and positions.size == (index + 1) / 2 and stated.size == index / 2
    }

    invariant every position in positions {
      lines_by_name.has(position.key()) and not removed.has(position.key())
    }

    invariant every key, _ in lines_by_name {
      any position in positions { position.key() == key }
    }

    invariant if problems.is_empty() {
      every i, position in positions { position.cells == rows[2 * i].cells }
    }

    invariant if problems.is_empty() {
      every i, segment in stated { is_stated(rows[2 * i + 1].cells, segment) }
    }

    invariant every list: Route {
      if earlier.is_empty() and has_keys_of(removed, list.removed) and describes_cable(rows, list) {
        problems.is_empty() and positions == list.positions[..(index + 1) / 2]
      }
    }

    {
      if index % 2 == 0 {
        position = Position.read(row)
        key = position.key()
        if (lines_by_name.get(key) else removed.get(key)) is some(line) {
          fail row.problem(names.repeated(position.name, line))
        }

        lines_by_name[key] = row.line
        positions.push(position)
      } else {
        stated.push(read_segment(row))
      }
    } catch problem {
      problems.push(problem)
    }
  }

  if not problems.is_empty() { fail Invalid { problems } }
  (positions, stated)
}

fn check_segments(rows: [Record], stated: [StatedSegment], positions: [Position]) -> List<Segment> {
  proved require positions.size == stated.size + 1 and rows.size == 2 * stated.size + 1
  proved require every i, segment in stated { is_stated(rows[2 * i + 1].cells, segment) }
  claim if succeeds { route.is_charted(positions, result) }
  claim if succeeds {
    every i in 0..stated.size {
      describes_segment(rows[2 * i + 1].cells, result[i], positions[i], positions[i + 1])
    }
  }

  claim every list: Route {
    if describes_cable(rows, list) and positions == list.positions {
      succeeds and result == list.segments
    }
  }

  var problems = List<Problem>(), segments = List<Segment>()
  for index, segment in stated {
    invariant if problems.is_empty() {
      segments.size == index and every i in 0..index {
        route.spans(segments[i], positions[i].place, positions[i + 1].place)
          and describes_segment(rows[2 * i + 1].cells, segments[i], positions[i], positions[i + 1])
      }
    }

    invariant every list: Route {
      if describes_cable(rows, list) and positions == list.positions {
        problems.is_empty() and segments == list.segments[..index]
      }
    }

    row = rows[2 * index + 1]
    segments.push(
      check_segment(row, segment, positions[index], positions[index + 1])
    ) catch problem {
      problems.push(problem)
    }
  }

  if not problems.is_empty() { fail Invalid { problems } }
  segments
}

spec fn fits(meters: Int?) -> Bool {
  meters is some(length) and length <= route.max_segment_meters
}

fn read_segment(row: Record) -> StatedSegment {
  claim if succeeds { is_stated(row.cells, result) }
  claim if fits(meters_in(row.cells, 2))
      and (cell_at(row.cells, 1).is_empty() or fits(meters_in(row.cells, 1)))
      and not has_comma_in_cable(row.cells)
      and not records.hides_record(row.cells[3..]) {
    succeeds
  }

  if has_comma_in_cable(row.cells) {
    remedy = "If {row.cell(3)} is a note, filling in ROUTE keeps it as one"
    fail row.problem("{row.cell(2)},{row.cell(3)} looks like a comma in a number. {remedy}")
  }

  too_long = "a segment can't be longer than {route.max_segment_meters.with_commas()} m"
  var distance: RouteMeters? = none
  if not row.cell(1).is_empty() {
    distance = RouteMeters.of(row.meters(1, "route distance")) else fail row.problem(too_long)
  }

  cable = CableMeters.of(row.meters(2, "cable length")) else fail row.problem(too_long)
  notes = Notes.of(copy row.cells[3..]) else fail row.problem(records.runaway_note)
  StatedSegment { route: distance, cable, notes }
}

fn check_segment(row: Record, stated: StatedSegment, from: Position, to: Position) -> Segment {
  proved require is_stated(row.cells, stated)
  claim if succeeds {
    route.spans(result, from.place, to.place) and describes_segment(row.cells, result, from, to)
  }

  claim every segment: Segment {
    if route.spans(segment, from.place, to.place)
        and describes_segment(row.cells, segment, from, to) {
      succeeds and result == segment
    }
  }

  charted = earth.distance(from.place, to.place)
  apart = "{from.name} and {to.name} are {charted} m apart"
  distance = stated.route else {
    return route.charted_segment(from.place, to.place, stated.cable, stated.notes)
      else fail row.problem("the cable length is {stated.cable} m, but {apart}")
  }

  if stated.cable < Int(distance) {
    fail row.problem(
      "the cable length, {stated.cable} m, is less than the route distance, {distance} m"
    )
  }

  if not route.agrees_with_chart(distance, charted) {
    fail row.problem("the route distance is {distance} m, but {apart}")
  }

  Segment { route: distance, cable: stated.cable, notes: stated.notes }
}
