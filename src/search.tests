import ./samples { SampleSegment, list_of }

// Each sighting is a shore, a start and an end, and they're on lines 1, 2 and so on.
fn faults_of(seen: [(Shore, Int, Int)]) -> List<(Int, Int)> {
  sightings = List.filled_by(seen.size, index => {
    (toward, start, end) = seen[index]
    Sighting { line: index + 1, toward, stretch: Stretch { start, end } }
  })

  faults(sightings).map(stretch => (stretch.start, stretch.end))
}

test "readings toward one shore leave what they all allow" {
  toward = each(Shore.all)
  expect faults_of([(toward, 10, 50)]) == [(10, 50)]
  expect faults_of([(toward, 10, 50), (toward, 30, 90), (toward, 0, 70)]) == [(30, 50)]
  expect faults_of([(toward, 10, 50), (toward, 50, 90)]) == [(50, 50)]
}

// The first two lines agree with each other, and with both of the others.
test "the two readings that are blamed really do disagree" {
  toward = each(Shore.all)
  expect faults_of([
    (toward, 0, 99),
    (toward, 40, 60),
    (toward, 51, 90),
    (toward, 10, 50),
  ]) fails :disagree(Sighting { line: 4, .. }, Sighting { line: 3, .. })
}

test "a disagreement is refused, whatever was seen from the other side" {
  expect faults_of([(:last, 0, 5), (:first, 10, 20), (:first, 21, 30)]) fails :disagree(
    Sighting { line: 2, .. },
    Sighting { line: 3, .. },
  )
  expect faults_of([
    (:first, 0, 1),
    (:first, 2, 3),
    (:last, 10, 20),
    (:last, 21, 30),
  ]) fails :disagree(Sighting { line: 3, .. }, Sighting { line: 4, .. })
}

test "stretches from both sides that share even one point are one fault" {
  expect faults_of([(:last, 10, 50), (:first, 30, 90)]) == [(30, 50)]
  expect faults_of([(:last, 10, 90), (:first, 30, 50)]) == [(30, 50)]
  expect faults_of([(:last, 10, 50), (:first, 50, 90)]) == [(50, 50)]
  expect faults_of([(:last, 50, 90), (:first, 10, 50)]) == [(50, 50)]
}

test "stretches that fall short of each other are two faults, in list order" {
  expect faults_of([(:first, 51, 90), (:last, 10, 50)]) == [(10, 50), (51, 90)]
}

test "stretches that have passed each other are refused" {
  expect faults_of([(:last, 51, 90), (:first, 10, 50)]) fails :passed(1)
  expect faults_of([(:last, 60, 90), (:last, 70, 99), (:first, 10, 50)]) fails :passed(20)
}

// P0 is at 0 m, P1 and P2 are both at 112 m, and P3 is at 336 m.
fn pieces_of(start: Int, end: Int) -> List<Piece> {
  list = list_of([1, 0, 2].map(steps => SampleSegment { steps, slack: 0 }))
  pieces(list, Stretch { start, end })
}

test "a stretch has just its own part of each segment" {
  expect pieces_of(10, 11) == [:cable(0, 1)]
  expect pieces_of(100, 120) == [:cable(0, 12), :position(1), :position(2), :cable(2, 8)]
}

test "a position at either end is in a stretch, but the segment beyond it isn't" {
  expect pieces_of(0, 112) == [:position(0), :cable(0, 112), :position(1), :position(2)]
  expect pieces_of(112, 336) == [:position(1), :position(2), :cable(2, 224), :position(3)]
}

test "a single point has no cable" {
  expect pieces_of(112, 112) == [:position(1), :position(2)]
  expect pieces_of(50, 50).is_empty()
}
