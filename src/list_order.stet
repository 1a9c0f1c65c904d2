// Checks that a list's records come in the right order, going only by their kinds.
part proofs/list_order

import ./list_format { alternates, describes }
import ./records { Invalid, Problem, Record, kind_of }
import ./route { Route }

// `cable` has the positions and the segments.
pub data Sections { length: read Record?, removed: [Record], cable: [Record] }

// The sections are the rows, in order, and each has only its own kinds of record.
pub spec fn are_sections_of(sections: Sections, rows: [Record]) -> Bool {
  first = if rows.size > 0 and kind_of(rows[0].cells) == "length" { 1 } else { 0 }
  start = first + sections.removed.size
  start <= rows.size
    and (if sections.length is some(row) { first == 1 and row == rows[0] } else { first == 0 })
    and sections.removed == rows[first..start]
    and sections.cable == rows[start..]
    and (every row in sections.removed { kind_of(row.cells) == "removed" })
    and alternates(sections.cable)
}

pub fn check(rows: [Record]) -> Sections {
  claim if succeeds { are_sections_of(result, rows) }
  claim every list: Route {
    if describes(rows, list) { succeeds and result.removed.size == list.removed.size }
  }

  has_length = rows.first() is some(row) and row.kind() == "length"
  rest = if has_length { rows[1..] } else { rows }
  count = rest.find_where(row => row.kind() != "removed") else rest.size
  prove every list: Route {
    if describes(rows, list) { count == list.removed.size }
  } by {
    if describes(rows, list) { removed_end_at_cable(rest, list, count) }
  }

  cable = rest[count..]
  misplaced = misplaced_records(cable)
  if not misplaced.is_empty() {
    // Records can be out of order because a note has swallowed some, so that's reported too.
    problems = runaway_notes(cable) + misplaced
    fail Invalid { problems: problems.sorted_by(problem => problem.line else Int.max_value()) }
  }

  Sections { length: if has_length { rows[0] } else { none }, removed: rest[..count], cable }
}

fn misplaced_records(rows: [Record]) -> List<Problem> {
  claim result.is_empty() == alternates(rows)

  var problems = List<Problem>(), previous = ""
  for index, row in rows {
    invariant if index > 0 { previous == kind_of(rows[index - 1].cells) } else { previous == "" }
    invariant problems.is_empty() == every i in 0..index {
      kind_of(rows[i].cells) == if i % 2 == 0 { "position" } else { "segment" }
    }

    kind = row.kind()
    if kind == "length" {
      problems.push(
        row.problem("a length can only be a list's first record, or follow a repair's cut")
      )
    } else if kind == "removed" {
      problems.push(row.problem("removed names go at the top of a list, after any length"))
    } else if kind != "position" and kind != "segment" {
      problems.push(row.problem("expected \"position\" or \"segment\", not \"{row.cell(0)}\""))
    } else if kind == previous {
      missing = if kind == "position" { "segment" } else { "position" }
      problems.push(row.problem("a {missing} is missing before this {kind}"))
    } else if kind == "segment" and index == 0 {
      problems.push(row.problem("a position is missing before this segment"))
    }

    previous = kind
  }

  if rows.last() is some(row) and row.kind() == "segment" {
    problems.push(row.problem("a position is missing after this segment"))
  }

  if problems.is_empty() and rows.size < 3 {
    problems.push(Problem { line: none, message: "expected at least two positions and a segment" })
  }

  problems
}

fn runaway_notes(rows: [Record]) -> List<Problem> {
  rows.filter(row => records.hides_record(row.cells)).map(row => row.problem(records.runaway_note))
}
