// Reads a file of test readings, and finds the stretch of cable that each one allows.
import unicode
import ./reading { Excess, Meters, Percent, Reading }
import ./records { Invalid, Problem, Record }
import ./report
import ./route { Route }
import ./search { Sighting }

const reading_form = "reading,FROM,TOWARD,METERS,ERROR,EXCESS"

// What's looked up for each record, so that none of them has to go over the whole list. Names are
// held by their keys, and an origin is a position's length of cable from the first shore.
data Lookup { length: Int, origins: Map<Text, Int>, removed: Set<Text> }

fn Lookup.of(list: Route) -> Lookup {
  var origins = Map<Text, Int>(), length = 0
  origins[list.positions[0].key()] = 0
  for index, segment in list.segments {
    length += segment.cable
    origins[list.positions[index + 1].key()] = length
  }

  Lookup { length, origins, removed: Set.of(list.removed.map(name => unicode.name_key(name))) }
}

// `list` is the cable that was tested.
pub fn read(bytes: [u8], list: Route) -> List<Sighting> { from_records(records.read(bytes), list) }

fn from_records(rows: [Record], list: Route) -> List<Sighting> {
  if rows.is_empty() {
    fail records.invalid(none, "expected at least one {reading_form}")
  }

  lookup = Lookup.of(list)
  var problems = List<Problem>(), sightings = List<Sighting>()
  for row in rows {
    sightings.push(read_sighting(row, list, lookup)) catch problem { problems.push(problem) }
  }

  if not problems.is_empty() { fail Invalid { problems } }
  sightings
}

fn read_sighting(row: Record, list: Route, lookup: Lookup) -> Sighting {
  stated = read_reading(row, list, lookup)
  stretch = stated.stretch(lookup.length) else {
    (shore, ahead) = (list.shore(stated.toward).name, stated.cable_ahead(lookup.length))
    fail row.problem(
      "the fault is at least {stated.nearest()} m of cable from {row.cell(1)}, but {shore} is only {ahead} m away"
    )
  }

  Sighting { line: row.line, toward: stated.toward, stretch }
}

fn read_reading(row: Record, list: Route, lookup: Lookup) -> Reading {
  if row.kind() != "reading" {
    fail row.problem("expected \"reading\", not \"{row.cell(0)}\"")
  }

  if not records.is_blank_from(row.cells, 6) {
    fail row.problem("expected only {reading_form}, with no commas in the numbers")
  }

  (from, to) = (row.cell(1), row.cell(2))
  for name in [from, to] {
    if lookup.removed.has(unicode.name_key(name)) {
      fail row.problem("a position named {name} was removed from the list")
    }
  }

  origin = lookup.origins.get(unicode.name_key(from))
    else fail row.problem("the list has no position named \"{from}\"")
  toward = list.shore_named(to) else fail row.problem(report.not_a_shore(list, to))
  if list.shore_named(from) == toward {
    fail row.problem("a reading from {from} has to be toward the other shore")
  }

  (meters, error) = (read_meters(row, 3, "the reading"), read_meters(row, 4, "the error"))
  excess = excess_in(row.cell(5)) else fail row.problem(
    "the excess must be from 0% to 10%, with two decimals at most and a % sign, not \"{row.cell(5)}\""
  )
  Reading { origin, toward, meters, error, excess }
}

fn read_meters(row: Record, index: Size, what: Str) -> Meters {
  Meters.of(row.meters(index, what))
    else fail row.problem("{what} can't be more than {reading.max_meters.with_commas()} m")
}

fn excess_in(cell: Str) -> Excess? {
  number = try cell.strip_suffix("%")

  // `Percent.read` would also take a sign, an exponent, or zeros after the second decimal.
  if not number.bytes.all(byte => byte.is_digit() or byte == '.') { return none }
  if number.cut('.').1 is some(decimals) and decimals.size > 2 { return none }
  Excess.of(try Percent.read(number))
}
