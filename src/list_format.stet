// What a list's file says, as README.md describes it. The claims about reading and writing a list
// are stated in these terms.
import unicode
import ./earth
import ./names { Name }
import ./position { Position }
import ./records { Record, cell_at, is_blank_from, kind_of, meters_in }
import ./route { Route, Segment, cable_in }

// The records say just what the list does: any length, then the removed names, and then the cable.
pub spec fn describes(rows: [Record], list: Route) -> Bool {
  has_length = rows.size > 0 and kind_of(rows[0].cells) == "length"
  first = if has_length { 1 } else { 0 }
  start = first + list.removed.size
  start <= rows.size
    and (not has_length or states_length(rows[0].cells, cable_in(list.segments)))
    and states_removed(rows[first..start], list.removed)
    and describes_cable(rows[start..], list)
    and not ends_in_longitude(rows[rows.size - 1])
}

pub spec fn states_removed(rows: [Record], removed: [Name]) -> Bool {
  rows.size == removed.size and every i, row in rows {
    kind_of(row.cells) == "removed"
      and names.is_valid(cell_at(row.cells, 1))
      and unicode.trim(cell_at(row.cells, 1)) == removed[i]
      and is_blank_from(row.cells, 2)
  }
}

pub spec fn states_length(cells: [Text], meters: Int) -> Bool {
  meters_in(cells, 1) == meters and is_blank_from(cells, 2)
}

// Positions and segments take turns, from one position to another.
pub spec fn alternates(rows: [Record]) -> Bool {
  rows.size >= 3 and rows.size % 2 == 1 and every index, row in rows {
    kind_of(row.cells) == if index % 2 == 0 { "position" } else { "segment" }
  }
}

pub spec fn describes_cable(rows: [Record], list: Route) -> Bool {
  alternates(rows)
    and rows.size == 2 * list.segments.size + 1
    and (every i in 0..list.positions.size { rows[2 * i].cells == list.positions[i].cells })
    and every i in 0..list.segments.size {
      describes_segment(
        rows[2 * i + 1].cells,
        list.segments[i],
        list.positions[i],
        list.positions[i + 1],
      )
    }
}

pub spec fn describes_segment(
  cells: [Text],
  segment: Segment,
  from: Position,
  to: Position,
) -> Bool {
  cells.size >= 3
    and meters_in(cells, 2) == Int(segment.cable)
    and cells[3..] == segment.notes
    and not has_comma_in_cable(cells)
    and if cell_at(cells, 1).is_empty() {
      Int(segment.route) == min(earth.distance(from.place, to.place), segment.cable)
    } else {
      meters_in(cells, 1) == Int(segment.route)
    }
}

// The bytes are the list as CSV, beginning with its length, and with its last line ended.
pub spec fn is_written(bytes: [u8], list: Route) -> Bool {
  table = records.table_in(bytes)
  records.is_plain(bytes)
    and bytes.ends_with("\n")
    and cable_in(list.segments) <= Int.max_value()
    and table.size == row_count(list)
    and every i in 0..table.size { records.are_same(row_of(list, i), table[i]) }
}

pub spec fn row_count(list: Route) -> Int { list.removed.size + 2 * list.segments.size + 2 }

pub spec fn rows_of(list: Route) -> List<List<Text>> {
  range_list(0, row_count(list)).map(index => row_of(list, index))
}

pub spec fn row_of(list: Route, index: Int) -> List<Text> {
  if index == 0 {
    ["length", "{cable_in(list.segments)}"]
  } else if list.removed.get(index - 1) is some(name) {
    ["removed", name]
  } else {
    cable_row_of(list, index - 1 - list.removed.size)
  }
}

pub spec fn cable_row_of(list: Route, index: Int) -> List<Text> {
  if index % 2 == 0 {
    if list.positions.get(index / 2) is some(position) { position.cells } else { [] }
  } else {
    if list.segments.get(index / 2) is some(segment) {
      ["segment", "{segment.route}", "{segment.cable}"] + segment.notes
    } else {
      []
    }
  }
}

// A longitude that has lost digits is still a longitude, and a stated length can't give it away.
pub fn ends_in_longitude(row: Record) -> Bool {
  not row.has_line_ending and row.kind() == "position" and row.cells.size == 4
}

// `segment,,2,300` is likelier to mean 2,300 m than 2 m with the note 300.
pub fn has_comma_in_cable(cells: [Text]) -> Bool {
  (cable, next) = (cell_at(cells, 2), cell_at(cells, 3))
  cell_at(cells, 1).is_empty()
    and 1 <= cable.size <= 2
    and next.size == 3
    and cable.parse_digits(10) is not none
    and next.parse_digits(10) is not none
}
