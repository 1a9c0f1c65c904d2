// Reads a file of test readings, and finds the stretch of cable that each one allows.
part proofs/readings_file

import ./names { Key, key_of }
import ./reading { Excess, Meters, Percent, Reading }
import ./records { Invalid, Problem, Record, cell_at, is_blank_from, kind_of, meters_in }
import ./route { Route, cable_in }
import ./search { Sighting }

const reading_form = "reading,FROM,TOWARD,METERS,ERROR,EXCESS"

// The record says just what the reading does.
spec fn states(cells: [Text], list: Route, stated: Reading) -> Bool {
  kind_of(cells) == "reading"
    and is_origin(list, key_of(cell_at(cells, 1)), stated.origin)
    and list.shore_named(cell_at(cells, 1)) != stated.toward
    and list.shore_named(cell_at(cells, 2)) == stated.toward
    and meters_in(cells, 3) == Int(stated.meters)
    and meters_in(cells, 4) == Int(stated.error)
    and excess_in(cell_at(cells, 5)) == stated.excess
    and is_blank_from(cells, 6)
}

// The position with this key is that much cable from the first shore.
spec fn is_origin(list: Route, key: Key, origin: Int) -> Bool {
  any index, position in list.positions {
    position.key() == key and origin == cable_in(list.segments[..index])
  }
}

// The record is a reading that allows some of the cable, and the sighting is just that part.
spec fn describes(row: Record, list: Route, seen: Sighting) -> Bool {
  seen.line == row.line and any stated: Reading {
    states(row.cells, list, stated) and is_seen_by(stated, cable_in(list.segments), seen)
  }
}

spec fn is_seen_by(stated: Reading, length: Int, seen: Sighting) -> Bool {
  seen.toward == stated.toward and every point: Int {
    (seen.stretch.start <= point <= seen.stretch.end) == reading.allows(stated, length, point)
  }
}

// What's looked up for each record, so that none of them has to go over the whole list. Names are
// held by their keys, and an origin is a position's length of cable from the first shore.
data Lookup { length: Int, origins: Map<Key, Int>, removed: Set<Key> }

spec fn is_lookup_of(lookup: Lookup, list: Route) -> Bool {
  lookup.length == cable_in(list.segments)
    and (every index, position in list.positions {
      lookup.origins.get(position.key()) == cable_in(list.segments[..index])
    })
    and (every key, origin in lookup.origins { is_origin(list, key, origin) })
    and every position in list.positions { not lookup.removed.has(position.key()) }
}

fn Lookup.of(list: Route) -> Lookup {
  claim is_lookup_of(result, list)

  var origins = Map<Key, Int>(), length = 0
  origins[list.positions[0].key()] = 0
  for index, segment in list.segments {
    invariant length == cable_in(list.segments[..index])
    invariant every i in 0..=index {
      origins.get(list.positions[i].key()) == cable_in(list.segments[..i])
    }

    invariant every key, origin in origins { is_origin(list, key, origin) }

    length += segment.cable
    origins[list.positions[index + 1].key()] = length
  }

  Lookup { length, origins, removed: Set.of(list.removed_keys()) }
}

// `list` is the cable that was tested.
pub fn read(bytes: [u8], list: Route) -> List<Sighting> { from_records(records.read(bytes), list) }

// The record is a reading that allows some of the cable.
spec fn is_sound(row: Record, list: Route) -> Bool {
  any stated: Reading {
    states(row.cells, list, stated)
      and any point: Int { reading.allows(stated, cable_in(list.segments), point) }
  }
}

fn from_records(rows: [Record], list: Route) -> List<Sighting> {
  claim succeeds == (rows.size > 0 and every row in rows { is_sound(row, list) })
  claim if succeeds {
    result.size == rows.size and every i, row in rows { describes(row, list, result[i]) }
  }

  if rows.is_empty() {
    fail records.invalid(none, "expected at least one {reading_form}")
  }

  lookup = Lookup.of(list)
  var problems = List<Problem>(), sightings = List<Sighting>()
  for index, row in rows {
    invariant problems.is_empty() == every i in 0..index { is_sound(rows[i], list) }
    invariant if problems.is_empty() {
      sightings.size == index and every i in 0..index { describes(rows[i], list, sightings[i]) }
    }

    sightings.push(read_sighting(row, list, lookup)) catch problem { problems.push(problem) }
  }

  if not problems.is_empty() { fail Invalid { problems } }
  sightings
}

fn read_sighting(row: Record, list: Route, lookup: Lookup) -> Sighting {
  proved require is_lookup_of(lookup, list)
  claim succeeds == is_sound(row, list)
  claim if succeeds { describes(row, list, result) }

  stated = read_reading(row, list, lookup)
  stretch = stated.stretch(lookup.length) else {
    (shore, ahead) = (list.shore(stated.toward).name, stated.cable_ahead(lookup.length))
    fail row.problem(
      "the fault is at least {stated.nearest()} m of cable from {row.cell(1)}, but {shore} is only {ahead} m away"
    )
  }

  prove reading.allows(stated, lookup.length, stretch.start)
  Sighting { line: row.line, toward: stated.toward, stretch }
}

fn read_reading(row: Record, list: Route, lookup: Lookup) -> Reading {
  proved require is_lookup_of(lookup, list)
  claim every stated: Reading {
    states(row.cells, list, stated) == (succeeds and result == stated)
  }

  if row.kind() != "reading" {
    fail row.problem("expected \"reading\", not \"{row.cell(0)}\"")
  }

  if not is_blank_from(row.cells, 6) {
    fail row.problem("expected only {reading_form}, with no commas in the numbers")
  }

  (from, to) = (row.cell(1), row.cell(2))
  for name in [from, to] {
    if lookup.removed.has(key_of(name)) { fail row.problem(names.removed_or_renamed(name)) }
  }

  origin = lookup.origins.get(key_of(from)) else fail row.problem(names.unknown(from))
  toward = list.shore_named(to) else fail row.problem(names.not_a_shore(to, list.shore_names()))
  if list.shore_named(from) == toward {
    fail row.problem("a reading from {from} has to be toward the other shore")
  }

  (meters, error) = (read_meters(row, 3, "the reading"), read_meters(row, 4, "the error"))
  excess = excess_in(row.cell(5)) else fail row.problem(
    "the excess must be from 0% to 10%, with two decimals at most and a % sign, not \"{row.cell(5)}\""
  )
  Reading { origin, toward, meters, error, excess }
}

fn read_meters(row: Record, index: Size, what: Str) -> Meters {
  Meters.of(row.meters(index, what))
    else fail row.problem("{what} can't be more than {reading.max_meters.with_commas()} m")
}

fn excess_in(cell: Str) -> Excess? {
  number = try cell.strip_suffix("%")

  // `Percent.read` would also take a sign, an exponent, or zeros after the second decimal.
  if not number.bytes.all(byte => byte.is_digit() or byte == '.') { return none }
  if number.cut('.').1 is some(decimals) and decimals.size > 2 { return none }
  Excess.of(try Percent.read(number))
}
