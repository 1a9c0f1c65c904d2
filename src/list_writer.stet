// Writes a route position list.
part proofs/list_writer

import csv
import ./list_format { is_written, row_count, row_of, rows_of }
import ./position { Position }
import ./records
import ./route { Route, cable_in }

pub fn write(list: Route) -> Text {
  claim is_written(result, list)

  spec rows = rows_of(list)
  var writer = csv.Writer.for_programs(',', line_ending: :lf)
  spec empty = writer
  writer.write_row(["length", "{list.cable_length()}"])
  proof csv.written_table_grows(writer.pending_text(), "", rows, 0, empty)
  for index, name in list.removed {
    invariant not writer.escapes_formulas() and writer.separator_byte() == ','
    invariant csv.is_written_table(writer.pending_text(), rows[..index + 1], ',', false)

    spec before = writer
    writer.write_row(["removed", name])
    proof csv.written_table_grows(
      writer.pending_text(),
      before.pending_text(),
      rows,
      index + 1,
      before,
    )
  }

  spec start = 1 + list.removed.size
  spec headed = writer
  writer.write_row(list.positions[0].cells)
  proof csv.written_table_grows(writer.pending_text(), headed.pending_text(), rows, start, headed)
  for index, segment in list.segments {
    invariant not writer.escapes_formulas() and writer.separator_byte() == ','
    invariant csv.is_written_table(writer.pending_text(), rows[..start + 2 * index + 1], ',', false)

    cells: List<Text> = ["segment", "{segment.route}", "{segment.cable}"]
    spec first = writer
    writer.write_row(cells + segment.notes)
    proof csv.written_table_grows(
      writer.pending_text(),
      first.pending_text(),
      rows,
      start + 2 * index + 1,
      first,
    )
    spec second = writer
    writer.write_row(list.positions[index + 1].cells)
    proof csv.written_table_grows(
      writer.pending_text(),
      second.pending_text(),
      rows,
      start + 2 * index + 2,
      second,
    )
  }

  proof written_table_is_list(writer.pending_text(), list)
  writer.take_text()
}
