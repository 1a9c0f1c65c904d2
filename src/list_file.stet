// Reads and checks a route position list. README.md describes the format.
part proofs/list_file

import ./list_cells { Cells }
import ./list_format { describes, ends_in_longitude, is_written }
import ./list_order
import ./list_segments
import ./records { Record, kind_of, meters_in }
import ./route { Route, cable_in }

pub fn read(bytes: [u8]) -> Route {
  claim every list: Route {
    if is_written(bytes, list) { succeeds and result == list }
  }

  rows = records.read(bytes)
  prove every list: Route {
    if is_written(bytes, list) { describes(rows, list) }
  } by {
    written_rows_describe(bytes, rows, list)
  }

  from_records(rows)
}

// Each stage fails with all the mistakes that it finds, and then the later ones don't run.
pub fn from_records(rows: [Record]) -> Route {
  // Records are accepted if and only if they describe a sound list, and then that's the result.
  claim if succeeds { describes(rows, result) }
  claim every list: Route {
    if describes(rows, list) { succeeds and result == list }
  }

  // Wherever a file states its length, it's accepted only with exactly that much cable.
  claim if succeeds {
    every row in rows {
      if kind_of(row.cells) == "length" { meters_in(row.cells, 1) == cable_in(result.segments) }
    }
  }

  check_ending(rows)
  sections = list_order.check(rows)
  Cells { length, removed, positions, segments: stated } = list_cells.read(sections)
  segments = list_segments.check(sections.cable, stated, positions)
  list = Route(positions, segments, removed)
  if length is some(meters) { check_length(rows[0], meters, list) }
  list
}

fn check_ending(rows: [Record]) {
  if rows.last() is some(last) and ends_in_longitude(last) {
    fail records.invalid(
      last.line,
      "the file ends in a longitude, so it may be cut short. If it's whole, end the line",
    )
  }
}

fn check_length(row: Record, stated: Int, list: Route) {
  if stated != list.cable_length() {
    fail records.invalid(
      row.line,
      "the length is {stated} m, but the segments have {list.cable_length()} m of cable",
    )
  }
}
