// Reads a repair: a cut record, and then the joints and new cable in the same form as a list.
import ./list_file
import ./list_format
import ./names
import ./records { Invalid, Problem, Record, meters_in }
import ./route { Route }
import ./splice { Cut, Repair }

const cut_form = "cut,SHORE,START,END"

// `list` is the cable that's being repaired, which gives the shores their names.
pub fn read(bytes: [u8], list: Route) -> Repair { from_records(records.read(bytes), list) }

fn from_records(rows: [Record], list: Route) -> Repair {
  // The repair is what its records say.
  claim if succeeds {
    rows.size > 0
      and list.shore_named(rows[0].cell(1)) == result.cut.shore
      and meters_in(rows[0].cells, 2) == result.cut.start
      and meters_in(rows[0].cells, 3) == result.cut.end
      and list_format.describes(rows[1..], result.laid)
      and result.laid.removed.is_empty()
  }

  first = rows.first() else fail records.invalid(none, "a repair must begin with {cut_form}")
  cut = read_cut(first, list) catch problem { fail Invalid { problems: [problem] } }
  if rows.first_where(row => row.kind() == "removed") is some(row) {
    fail records.invalid(row.line, "only a list can have a removed name")
  }

  Repair { cut, laid: list_file.from_records(rows[1..]) }
}

fn read_cut(row: Record, list: Route) -> Cut {
  if row.kind() != "cut" { fail row.problem("a repair must begin with {cut_form}") }

  // Otherwise "12,300" would be read as a cut from 12 m to 300 m.
  if not records.is_blank_from(row.cells, 4) {
    fail row.problem("expected only {cut_form}, with no commas in the numbers")
  }

  shore = list.shore_named(row.cell(1))
    else fail row.problem(names.not_a_shore(row.cell(1), list.shore_names()))
  (start, end) = (row.meters(2, "the cut's start"), row.meters(3, "the cut's end"))
  if start > end {
    fail row.problem("the cut starts at {start} m, which is after its end, {end} m")
  }

  Cut { shore, start, end }
}
