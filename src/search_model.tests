// Follows drawn readings from their file to the printed stretches, beside a plain model that asks
// each reading about every meter of the cable.
import ./fault
import ./readings_file
import ./report
import ./route { Route, Shore }
import ./samples { Few, SampleSegment, list_of }
import ./search

type SampleSegments = List<SampleSegment> where it.size <= 4
type Hundredths = Int where 0 <= it <= 1000
type Miss = Int where -6 <= it <= 6

// A reading from the position `from`, which is wrong by `miss` meters. The sizes are small, so that
// stretches often just touch or just fail to.
data Shot { from: u8, toward: Shore, miss: Miss, error: Few, excess: Hundredths }
type Shots = List<Shot> where it.size <= 4

data Row { from: Int, toward: Shore, meters: Int, error: Int, excess: Int }

// `marks` has each position's length of cable from P0.
data Cable { list: Route, marks: List<Int>, length: Int }

fn Cable.of(segments: [SampleSegment]) -> Cable {
  marks = List.filled_by(segments.size + 1, count => segments[..count].sum(one => one.cable()))
  Cable { list: list_of(segments), marks, length: marks[segments.size] }
}

fn Cable.shore(self, shore: Shore) -> Int {
  if shore is :first { 0 } else { @marks.size - 1 }
}

fn Cable.beyond(self, from: Int, toward: Shore, point: Int) -> Int {
  if toward is :last { point - @marks[from] } else { @marks[from] - point }
}

// Returns what the shot reads for a fault at this point, from a position that has it ahead.
fn Cable.measure(self, shot: Shot, point: Int) -> Row {
  behind = List
    .filled_by(@marks.size, index => index)
    .filter(index => index != @shore(shot.toward) and @beyond(index, shot.toward, point) >= 0)
  from = behind[Int(shot.from) % behind.size]
  fiber = (@beyond(from, shot.toward, point) * (10_000 + shot.excess) + 5000) / 10_000
  Row {
    from,
    toward: shot.toward,
    meters: max(fiber + shot.miss, 0),
    error: shot.error,
    excess: shot.excess,
  }
}

// Rounding outward takes in each point that's less than a meter of cable outside the error.
fn Cable.allows(self, row: Row, point: Int) -> Bool {
  beyond = @beyond(row.from, row.toward, point)
  beyond >= 0
    and (beyond + 1) * (10_000 + row.excess) > (row.meters - row.error) * 10_000
    and (beyond - 1) * (10_000 + row.excess) < (row.meters + row.error) * 10_000
}

fn Cable.allowed_by(self, rows: [Row]) -> List<Int> {
  List.filled_by(@length + 1, point => point).filter(point => rows.all(row => @allows(row, point)))
}

fn Cable.describe(self, heading: Str, points: [Int]) -> Text {
  (start, end) = (points[0], points[points.size - 1])
  found = [start, points[(points.size - 1) / 2], end].map(
    point => fault.locate(@list, :first, point) else panic("it's on the cable")
  )
  routes = found.map(estimate => fault.route_distance_to(@list, :first, estimate.spot))
  var lines: List<Text> = [
    "{heading}: {start} m to {end} m of cable from P0, {@length - end} m to {@length - start} m from P{@shore(:last)}",
    "route distance: {routes[0]} m to {routes[2]} m from P0",
    "middle: {found[1].place}",
    "start: {found[0].place}",
  ]
  for index, mark in @marks {
    if points.has(mark) {
      lines.push("position: P{index} at {@list.positions[index].place}")
    }

    next = @marks.get(index + 1) else break
    meters = points[1..].count(point => mark < point <= next)
    if meters > 0 { lines.push("cable: {meters} m (S{index})") }
  }

  lines.push("end: {found[2].place}")
  lines.join("\n")
}

fn Cable.expected(self, rows: [Row]) -> Text {
  mistakes = List
    .filled_by(rows.size, index => index + 1)
    .filter(line => @allowed_by([rows[line - 1]]).is_empty())
  if not mistakes.is_empty() { return "mistakes on lines {mistakes}" }

  shared = @allowed_by(rows)
  if not shared.is_empty() { return @describe("fault 1 of 1", shared) }

  outward = @allowed_by(rows.filter(row => row.toward is :last))
  back = @allowed_by(rows.filter(row => row.toward is :first))
  if outward.is_empty() or back.is_empty() { return "disagree" }
  if outward[0] > back[0] { return "passed by {outward[0] - back[back.size - 1]}" }
  "{@describe("fault 1 of 2", outward)}\n{@describe("fault 2 of 2", back)}"
}

fn Cable.actual(self, rows: [Row]) -> Text {
  lines = rows.map(row => {
    excess = "{row.excess / 100}.{(row.excess % 100).zero_pad(2)}%"
    "reading,P{row.from},P{@shore(row.toward)},{row.meters},{row.error},{excess}"
  })

  sightings = readings_file.read(lines.join("\n"), @list) catch e {
    return "mistakes on lines {e.problems.filter_map(problem => problem.line)}"
  }

  stretches = search.faults(sightings) catch reason {
    match reason {
      :disagree(one, other) => {
        blamed = [rows[one.line - 1], rows[other.line - 1]]
        expect blamed[0].toward == blamed[1].toward and @allowed_by(blamed).is_empty()
        return "disagree"
      }
      :passed(meters) => return "passed by {meters}"
    }
  }

  report.faults(@list, stretches)
}

// The readings toward the first shore are of a point that's `apart` meters farther along, which
// makes a second fault, or readings that pass each other.
test "a search matches the model, with the readings in any order" (
  first: SampleSegment,
  rest: SampleSegments,
  pick: u16,
  apart: i8,
  shot: Shot,
  others: Shots,
  turn: u8,
) {
  cable = Cable.of([first] + rest)
  near = Int(pick) % (cable.length + 1)
  far = (near + Int(apart)).clamp(0, cable.length)
  rows =
    ([shot] + others).map(one => cable.measure(one, if one.toward is :last { near } else { far }))
  expected = cable.expected(rows)
  expect cable.actual(rows) == expected

  // A mistake's line moves with its record, and nothing else changes.
  split = Int(turn) % rows.size
  shuffled = rows[split..] + rows[..split].reversed()
  expect cable.actual(shuffled)
    == if expected.starts_with("mistakes") { cable.expected(shuffled) } else { expected }
}

// Drawn readings seldom meet exactly, so this tries every way for two of them to miss.
test "two readings match the model around each shore and position" {
  cable = Cable.of([
    SampleSegment { steps: 0, slack: 1 },
    SampleSegment { steps: 0, slack: 0 },
    SampleSegment { steps: 0, slack: 2 },
  ])
  (point, toward, other) = (each(0, 7, 14, 21), each(Shore.all), each(Shore.all))
  for miss in -6..=6 {
    for from in 0..3 {
      rows = [
        cable.measure(Shot { from: 0, toward, miss: 0, error: 2, excess: 0 }, point),
        cable.measure(Shot { from: u8(from), toward: other, miss, error: 1, excess: 1000 }, point),
      ]
      expect cable.actual(rows) == cable.expected(rows)
    }
  }
}
