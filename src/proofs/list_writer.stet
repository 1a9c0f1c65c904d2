part of list_writer

// Lemmas for the claim that the text is the list as CSV.

proof fn written_table_is_list(bytes: [u8], list: Route) {
  require is_utf8(bytes) and csv.is_written_table(bytes, rows_of(list), ',', false)
  require bytes.ends_with("\n") and cable_in(list.segments) <= Int.max_value()
  claim is_written(bytes, list)

  start = 1 + list.removed.size
  csv.written_table_reads_back(bytes, rows_of(list), ',', false)
  prove every i in 0..row_count(list) {
    row_of(list, i).size > 0 and not records.is_blank_cell(row_of(list, i)[0])
  } by {
    if i == 0 {
      prove utf8_chars("length")[0] == 'l'
    } else if i < start {
      prove utf8_chars("removed")[0] == 'r'
    } else if (i - start) % 2 == 0 {
      position_is_not_blank(list.positions[(i - start) / 2])
    } else {
      prove utf8_chars("segment")[0] == 's'
    }
  }
}

proof fn position_is_not_blank(position: Position) {
  claim position.cells.size > 0 and not records.is_blank_cell(position.cells[0])

  kind = position.cells[0].trim()
  prove utf8_chars(kind)[0] == kind[0]
}
