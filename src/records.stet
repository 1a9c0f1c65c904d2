// The CSV records that the tool's files are made of, and the mistakes that are found in them.
import csv

pub data Record { line: Int, cells: List<Text> }

// A mistake in a file. It has no line if it's about the whole file.
pub data Problem { line: Int?, message: Text }

// The failure for a file that has mistakes, which are in the order of their lines.
pub data Invalid { problems: List<Problem> }

pub fn invalid(line: Int?, message: Str) -> Invalid {
  Invalid { problems: [Problem { line, message }] }
}

// Leaves out blank lines, and the rows of empty cells that a spreadsheet writes for them.
pub fn read(bytes: [u8]) -> List<Record> {
  text = bytes.utf8() else fail invalid(none, "the file isn't UTF-8 text")
  var reader = csv.reader(text, ','), found = List<Record>()
  while reader.next() catch e { fail invalid(e.line, "{e.kind.message()}") } {
    if not reader.row.all(cell => cell.is_blank()) {
      found.push(Record { line: reader.line, cells: reader.row })
    }
  }

  found
}

// Returns a cell without the spaces around it. One that's missing is the same as an empty one.
pub fn cell_at(cells: [Text], index: Int) -> Str {
  if cells.get(index) is some(cell) { cell.trim() } else { "" }
}

pub fn kind_of(cells: [Text]) -> Text { cell_at(cells, 0).lower_ascii() }

pub fn Record.cell(self, index: Int) -> Str { cell_at(@cells, index) }

pub fn Record.kind(self) -> Text { kind_of(@cells) }

pub fn Record.problem(self, message: Str) -> Problem { Problem { line: @line, message } }

pub spec fn meters_in(cells: [Text], index: Size) -> Int? { cell_at(cells, index).parse_digits(10) }

pub fn Record.meters(self, index: Size, what: Str) -> Int {
  claim if succeeds { result >= 0 }
  claim if meters_in(@cells, index) is some(meters) { succeeds and result == meters } else { fails }

  @cell(index).parse_digits(10)
    else fail @problem("{what} must be a whole number of meters, not \"{@cell(index)}\"")
}
