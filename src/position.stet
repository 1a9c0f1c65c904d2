// A position on the seabed. It can only be made by reading its record or by renaming another, so
// what the tool works with and what it writes can't come apart.
import unicode
import ./earth { Degrees, Latitude, Longitude, Place }
import ./names { Key, Name, key_of }
import ./records { Record, cell_at, hides_record, kind_of }

pub type Position {
  pub readonly name: Text,
  pub readonly place: Place,
  // The record as it was read, but for any new name. It's written back as it is, so that no
  // coordinate is ever rounded.
  pub readonly cells: List<Text>,
}
  // The cells that are written say this name and this place.
  claim kind_of(@cells) == "position" and cell_at(@cells, 1) == @name and names.is_valid(@name)
  claim latitude_in(@cells) == @place.latitude and longitude_in(@cells) == @place.longitude
  claim not hides_record(@cells) and not has_decimal_comma(@cells)

pub fn Position.key(self) -> Key { key_of(@name) }

pub fn Position.notes(self) -> [Text] { @cells[4..] }

pub fn Position.with_name(self, name: Name) -> Position {
  claim result.name == name and result.key() == key_of(name) and result.place == @place
  claim result.cells == @cells[..1] + [Text(name)] + @cells[2..]

  var cells = @cells
  cells[1] = name
  if hides_record(cells) {
    panic("a name is one line, and the other cells are as they were")
  }

  Position { name, place: @place, cells }
}

pub fn Position.read(row: Record) -> Position {
  proved require kind_of(row.cells) == "position"
  claim if succeeds { result.cells == row.cells }

  // A position's cells are always accepted, and give that same position.
  claim every written: Position {
    if written.cells == row.cells { succeeds and result == written }
  }

  name = row.cell(1)
  if not names.is_valid(name) { fail row.problem(names.invalid) }
  latitude = latitude_in(row.cells)
    else fail row.problem("latitude must be decimal degrees from -90 to 90, not \"{row.cell(2)}\"")
  if has_decimal_comma(row.cells) {
    remedy = "If {row.cell(4)} is a note, writing the longitude with a point keeps it as one"
    fail row.problem("{row.cell(3)},{row.cell(4)} looks like a decimal comma. {remedy}")
  }

  longitude = longitude_in(row.cells) else fail row.problem(
    "longitude must be decimal degrees from -180 to 180, not \"{row.cell(3)}\""
  )
  if hides_record(row.cells) { fail row.problem(records.runaway_note) }
  Position { name, place: Place { latitude, longitude }, cells: row.cells }
}

fn latitude_in(cells: [Text]) -> Latitude? { Latitude.of(try read_degrees(cell_at(cells, 2))) }

fn longitude_in(cells: [Text]) -> Longitude? { Longitude.of(try read_degrees(cell_at(cells, 3))) }

fn read_degrees(text: Str) -> Degrees? { Degrees.from_float(try text.to_float(), :half_even) }

// `position,A,18,34,-64,97` is likelier to mean 18.34, -64.97 than 18, 34 with two notes.
fn has_decimal_comma(cells: [Text]) -> Bool {
  not cell_at(cells, 3).has('.') and is_number(unicode.trim(cell_at(cells, 4)))
}

// Digits, with an optional sign and at most one point.
fn is_number(text: Str) -> Bool {
  digits = text.strip_prefix("-") else text.strip_prefix("+") else text
  digits.bytes.any(byte => byte.is_digit())
    and digits.bytes.all(byte => byte.is_digit() or byte == '.')
    and digits.count(".") <= 1
}
