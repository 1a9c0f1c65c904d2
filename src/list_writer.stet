// Writes a route position list.
part proofs/list_writer

import csv
import ./list_format { is_written, row_count, row_of, rows_of }
import ./position { Position }
import ./records
import ./route { Route, cable_in }

// CSV text that's being written. `rows` is what it says so far, which only proofs keep.
type Table { writer: csv.Writer, rows: ProofOnly<List<List<Text>>> }
  claim not @writer.escapes_formulas() and @writer.separator_byte() == ','
  claim csv.is_written_table(@writer.pending_text(), @rows, ',', false)

fn Table.new() -> Table {
  Table { writer: csv.Writer.for_programs(',', line_ending: :lf), rows: proof_only([]) }
}

fn Table.add(edit self, cells: [Text]) {
  proved require cells.size > 0
  claim @rows == old @rows + [cells] and @writer.pending_text().ends_with("\n")

  spec before = @writer
  @writer.write_row(cells)
  @rows = proof_only(@rows + [cells])
  proof csv.written_table_grows(
    @writer.pending_text(),
    before.pending_text(),
    @rows,
    @rows.size - 1,
    before,
  )
}

pub fn write(list: Route) -> Text {
  claim is_written(result, list)

  var table = Table()
  table.add(["length", "{list.cable_length()}"])
  for index, name in list.removed {
    invariant table.rows == rows_of(list)[..index + 1]

    table.add(["removed", name])
  }

  table.add(list.positions[0].cells)
  for index, segment in list.segments {
    invariant table.rows == rows_of(list)[..list.removed.size + 2 * index + 2]
    invariant table.writer.pending_text().ends_with("\n")

    cells: List<Text> = ["segment", "{segment.route}", "{segment.cable}"]
    table.add(cells + segment.notes)
    table.add(list.positions[index + 1].cells)
  }

  proof written_table_is_list(table.writer.pending_text(), list)
  table.writer.take_text()
}
