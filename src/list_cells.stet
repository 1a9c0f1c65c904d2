// Reads the cells of a list's records, once those are known to be in order.
import ./list_format { alternates, describes_cable, states_length, states_removed }
import ./list_order { Sections }
import ./list_segments { StatedSegment, is_stated }
import ./names { Key, Name, key_of }
import ./position { Position }
import ./records { Invalid, Problem, Record, is_blank_from, kind_of, meters_in }
import ./route { Route, cable_in }

pub data Cells {
  length: Int?,
  removed: List<Name>,
  positions: List<Position>,
  segments: List<StatedSegment>,
}

// The rows take turns to say the positions and the segments.
pub spec fn states_cable(rows: [Record], positions: [Position], segments: [StatedSegment]) -> Bool {
  positions.size == (rows.size + 1) / 2
    and segments.size == rows.size / 2
    and (every i, position in positions { position.cells == rows[2 * i].cells })
    and every i, segment in segments { is_stated(rows[2 * i + 1].cells, segment) }
}

pub spec fn has_no_repeats(removed: [Name], positions: [Position]) -> Bool {
  route.are_distinct(removed)
    and route.has_unique_names(positions)
    and route.are_unused(removed, positions)
}

pub spec fn sections_describe(sections: Sections, list: Route) -> Bool {
  (if sections.length is some(row) {
    states_length(row.cells, cable_in(list.segments))
  } else {
    true
  })
    and states_removed(sections.removed, list.removed)
    and describes_cable(sections.cable, list)
}

// The map has the key of each of these names, and no other.
spec fn has_keys_of(lines: Map<Key, Int>, removed: [Name], positions: [Position]) -> Bool {
  (every name in removed { lines.has(key_of(name)) })
    and (every position in positions { lines.has(position.key()) })
    and every key, _ in lines {
      (any name in removed { key_of(name) == key })
        or any position in positions { position.key() == key }
    }
}

// Each record is reported for its first mistake, and doesn't stop the others from being read.
pub fn read(sections: Sections) -> Cells {
  proved require every row in sections.removed { kind_of(row.cells) == "removed" }
  proved require alternates(sections.cable)
  claim if succeeds {
    if sections.length is some(row) {
      result.length is some(meters) and states_length(row.cells, meters)
    } else {
      result.length is none
    }
  }

  claim if succeeds { states_removed(sections.removed, result.removed) }
  claim if succeeds {
    states_cable(sections.cable, result.positions, result.segments)
  }

  claim if succeeds { has_no_repeats(result.removed, result.positions) }
  claim every list: Route {
    if sections_describe(sections, list) {
      succeeds and result.removed == list.removed and result.positions == list.positions
    }
  }

  var problems = List<Problem>(), lines_by_name = Map<Key, Int>(), length: Int? = none
  if sections.length is some(row) {
    { length = read_length(row) } catch problem { problems.push(problem) }
  }

  spec is_length_read = problems.is_empty()
  var removed = List<Name>()
  for index, row in sections.removed {
    invariant route.are_distinct(removed) and has_keys_of(lines_by_name, removed, [])
    invariant if problems.is_empty() {
      is_length_read and states_removed(sections.removed[..index], removed)
    }

    invariant every list: Route {
      if sections_describe(sections, list) {
        problems.is_empty() and removed == list.removed[..index]
      }
    }

    {
      name = read_removed(row)
      use_name(edit lines_by_name, name, row)
      removed.push(name)
    } catch problem {
      problems.push(problem)
    }
  }

  spec is_heading_read = problems.is_empty()
  var positions = List<Position>(), segments = List<StatedSegment>()
  for index, row in sections.cable {
    invariant has_no_repeats(removed, positions) and has_keys_of(lines_by_name, removed, positions)
    invariant if problems.is_empty() {
      is_heading_read and states_cable(sections.cable[..index], positions, segments)
    }

    invariant every list: Route {
      if sections_describe(sections, list) {
        problems.is_empty()
          and removed == list.removed
          and positions == list.positions[..(index + 1) / 2]
      }
    }

    {
      prove every list: Route {
        if sections_describe(sections, list) {
          if index % 2 == 0 {
            row.cells == list.positions[index / 2].cells
          } else {
            list_format.describes_segment(
              row.cells,
              list.segments[index / 2],
              list.positions[index / 2],
              list.positions[index / 2 + 1],
            )
          }
        }
      }

      if index % 2 == 0 {
        position = Position.read(row)
        use_name(edit lines_by_name, position.name, row)
        positions.push(position)
      } else {
        segments.push(list_segments.read(row))
      }
    } catch problem {
      problems.push(problem)
    }
  }

  if not problems.is_empty() { fail Invalid { problems } }
  Cells { length, removed, positions, segments }
}

fn read_length(row: Record) -> Int {
  if not is_blank_from(row.cells, 2) {
    fail row.problem("expected only length,METERS, with no commas in the number")
  }

  row.meters(1, "the length")
}

fn read_removed(row: Record) -> Name {
  if not is_blank_from(row.cells, 2) { fail row.problem("expected only removed,NAME") }
  if not names.is_valid(row.cell(1)) { fail row.problem(names.invalid) }
  names.trimmed(row.cell(1))
}

// A name is used once in a list, whether it's a position's or a removed one.
fn use_name(edit lines_by_name: Map<Key, Int>, name: Str, row: Record) {
  key = key_of(name)
  if lines_by_name.get(key) is some(line) { fail row.problem(names.repeated(name, line)) }
  lines_by_name[key] = row.line
}
