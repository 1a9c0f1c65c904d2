part of list_file

// The proof that a written list reads back. Nothing here is ever run.
import ../list_format { cable_row_of, describes_cable, describes_segment, row_of }
import ../list_writer
import ../records { cell_at }

// Whatever list is written passes `check`, and reads back as the same list. This isn't a lemma,
// because a lemma would have to show that reading can't run out of memory.
fn reads_back(list: Route) -> Bool {
  claim succeeds and result

  read(list_writer.write(list)) == list
}

proof fn written_rows_describe(bytes: [u8], rows: [Record], list: Route) {
  require is_written(bytes, list) and rows.size == records.table_in(bytes).size
  require every i in 0..rows.size { records.are_same(rows[i].cells, records.table_in(bytes)[i]) }
  require every row in rows { row.has_line_ending }
  claim describes(rows, list)

  prove every i in 0..rows.size { rows[i].cells == row_of(list, i) }

  meters_read_back(rows[0].cells, 1, cable_in(list.segments))
  start = 1 + list.removed.size
  cable_rows_describe(rows[start..], list)
}

proof fn cable_rows_describe(rows: [Record], list: Route) {
  require rows.size == 2 * list.segments.size + 1
  require every i in 0..rows.size { rows[i].cells == cable_row_of(list, i) }
  claim describes_cable(rows, list)

  prove every i in 0..list.segments.size {
    kind_of(rows[2 * i + 1].cells) == "segment"
      and describes_segment(
        rows[2 * i + 1].cells,
        list.segments[i],
        list.positions[i],
        list.positions[i + 1],
      )
  } by {
    meters_read_back(rows[2 * i + 1].cells, 1, Int(list.segments[i].route))
    meters_read_back(rows[2 * i + 1].cells, 2, list.segments[i].cable)
  }
}

proof fn meters_read_back(cells: [Text], index: Size, meters: Int) {
  require 0 <= meters <= Int.max_value() and index < cells.size and cells[index] == "{meters}"
  claim not cell_at(cells, index).is_empty() and meters_in(cells, index) == meters
}
