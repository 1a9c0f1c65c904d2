// Each sighting is a shore, a start and an end, and they're on lines 1, 2 and so on.
fn faults_of(seen: [(Shore, Int, Int)]) -> List<(Int, Int)> {
  sightings = List.filled_by(seen.size, index => {
    (toward, start, end) = seen[index]
    Sighting { line: index + 1, toward, stretch: Stretch { start, end } }
  })

  faults(sightings).map(stretch => (stretch.start, stretch.end))
}

test "readings toward one shore leave what they all allow" {
  toward = each(Shore.all)
  expect faults_of([(toward, 10, 50)]) == [(10, 50)]
  expect faults_of([(toward, 10, 50), (toward, 30, 90), (toward, 0, 70)]) == [(30, 50)]
  expect faults_of([(toward, 10, 50), (toward, 50, 90)]) == [(50, 50)]
}

// The first two lines agree with each other, and with both of the others.
test "the two readings that are blamed really do disagree" {
  toward = each(Shore.all)
  expect faults_of([
    (toward, 0, 99),
    (toward, 40, 60),
    (toward, 51, 90),
    (toward, 10, 50),
  ]) fails :disagree(Sighting { line: 4, .. }, Sighting { line: 3, .. })
}

test "a disagreement is refused, whatever was seen from the other side" {
  expect faults_of([(:last, 0, 5), (:first, 10, 20), (:first, 21, 30)]) fails :disagree(
    Sighting { line: 2, .. },
    Sighting { line: 3, .. },
  )
  expect faults_of([
    (:first, 0, 1),
    (:first, 2, 3),
    (:last, 10, 20),
    (:last, 21, 30),
  ]) fails :disagree(Sighting { line: 3, .. }, Sighting { line: 4, .. })
}

test "stretches from both sides that share even one point are one fault" {
  expect faults_of([(:last, 10, 50), (:first, 30, 90)]) == [(30, 50)]
  expect faults_of([(:last, 10, 90), (:first, 30, 50)]) == [(30, 50)]
  expect faults_of([(:last, 10, 50), (:first, 50, 90)]) == [(50, 50)]
  expect faults_of([(:last, 50, 90), (:first, 10, 50)]) == [(50, 50)]
}

test "stretches that fall short of each other are two faults, in list order" {
  expect faults_of([(:first, 51, 90), (:last, 10, 50)]) == [(10, 50), (51, 90)]
}

test "stretches that have passed each other are refused" {
  expect faults_of([(:last, 51, 90), (:first, 10, 50)]) fails :passed(1)
  expect faults_of([(:last, 60, 90), (:last, 70, 99), (:first, 10, 50)]) fails :passed(20)
}
