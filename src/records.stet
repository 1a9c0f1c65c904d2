// The CSV records that the tool's files are made of, and the mistakes that are found in them.
import csv
import system
import unicode

// Only a file's last record can lack a line ending.
pub data Record { line: Int, cells: List<Text>, has_line_ending: Bool = true }

// A mistake in a file. It has no line if it's about the whole file.
pub data Problem { line: Int?, message: Text }

// The failure for a file that has mistakes, which are in the order of their lines.
pub data Invalid { problems: List<Problem> }

pub fn invalid(line: Int?, message: Str) -> Invalid {
  Invalid { problems: [Problem { line, message }] }
}

// The cells of a CSV file, by the definition in the csv library.
pub spec fn table_in(bytes: [u8]) -> List<List<List<u8>>> { csv.table_of(bytes, ',') }

// The bytes are valid CSV, and have no byte-order mark or row that starts with a blank cell.
pub spec fn is_plain(bytes: [u8]) -> Bool {
  is_utf8(bytes)
    and not bytes.starts_with("\u{feff}")
    and csv.is_table(bytes, ',', system.no_limit)
    and every row in table_in(bytes) { row.size > 0 and not is_blank_cell(row[0]) }
}

pub spec fn is_blank_cell(cell: [u8]) -> Bool {
  every char in utf8_chars(cell) { is_blank_char(char) }
}

pub spec fn are_same(cells: [Text], row: [List<u8>]) -> Bool {
  cells.size == row.size and every i in 0..row.size { cells[i].bytes == row[i] }
}

// Leaves out blank lines, and the rows of empty cells that a spreadsheet writes for them.
pub fn read(bytes: [u8]) -> List<Record> {
  // A plain file, such as one that this tool wrote, is read cell for cell.
  claim if is_plain(bytes) {
    succeeds
      and result.size == table_in(bytes).size
      and every i in 0..result.size { are_same(result[i].cells, table_in(bytes)[i]) }
  }

  claim if succeeds and bytes.ends_with("\n") {
    every row in result { row.has_line_ending }
  }

  text = bytes.utf8() else fail invalid(none, "the file isn't UTF-8 text")
  var reader = csv.reader(text, ','), found = List<Record>()
  while reader.next() catch e { fail invalid(e.line, "{e.kind.message()}") } {
    invariant reader.separator_byte() == ',' and not reader.is_exact()
    invariant if is_plain(bytes) {
      found.size <= table_in(bytes).size
        and csv.is_table(reader.remaining(), ',', system.no_limit)
        and table_in(reader.remaining()) == table_in(bytes)[found.size..]
        and every i in 0..found.size { are_same(found[i].cells, table_in(bytes)[i]) }
    }

    if not reader.row.all(cell => cell.is_blank()) {
      found.push(Record { line: reader.line, cells: reader.row })
    }
  }

  // The reader still has the file's last row, which isn't a record if it's blank.
  if not bytes.ends_with("\n") and not is_blank_from(reader.row, 0) {
    found[found.size - 1].has_line_ending = false
  }

  found
}

// Returns a cell without the spaces around it. One that's missing is the same as an empty one.
pub fn cell_at(cells: [Text], index: Int) -> Str {
  if cells.get(index) is some(cell) { cell.trim() } else { "" }
}

pub fn kind_of(cells: [Text]) -> Text { cell_at(cells, 0).lower_ascii() }

const line_breaks = ascii_set("\r\n")

// CSV reads all that's between two stray quotes, such as ditto marks, as one cell. So a note may
// have several lines, but no later one may begin as a record does.
pub fn hides_record(cells: [Text]) -> Bool {
  cells.any(cell => {
    cell.find_in(line_breaks) is some(at) and cell[at..].split_in(line_breaks).any(begins_record)
  })
}

// Only the first cell counts, since the note may end in any other.
fn begins_record(line: Str) -> Bool {
  (word, rest) = line.cut(',')
  rest is not none and unicode.trim(word).lower_ascii() is "position" | "segment"
}

pub const runaway_note = "a quote opens a note that runs on into the records below"

pub fn Record.cell(self, index: Int) -> Str { cell_at(@cells, index) }

pub fn Record.kind(self) -> Text { kind_of(@cells) }

pub fn Record.problem(self, message: Str) -> Problem { Problem { line: @line, message } }

pub fn is_blank_from(cells: [Text], index: Size) -> Bool {
  cells.size <= index or cells[index..].all(cell => cell.is_blank())
}

pub spec fn meters_in(cells: [Text], index: Size) -> Int? { cell_at(cells, index).parse_digits(10) }

pub fn Record.meters(self, index: Size, what: Str) -> Int {
  claim if succeeds { result >= 0 }
  claim if meters_in(@cells, index) is some(meters) { succeeds and result == meters } else { fails }

  @cell(index).parse_digits(10)
    else fail @problem("{what} must be a whole number of meters, not \"{@cell(index)}\"")
}
