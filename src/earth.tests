fn at(latitude: Latitude, longitude: Longitude) -> Place { Place { latitude, longitude } }

test "distances match published ones" {
  expect distance(at(0, 0), at(0, 1)) == 111_319  // a degree of the equator
  expect distance(at(0, 179.5), at(0, -179.5)) == 111_319
  expect (distance(at(0, 0), at(1, 0)) - 110_574).abs() <= 2  // a degree of a meridian
  expect (distance(at(0, 0), at(90, 0)) - 10_001_966).abs() <= 20

  // Flinders Peak to Buninyong is the usual example for Vincenty's formula.
  expect distance(at(-37.951033, 144.424868), at(-37.652821, 143.926496)) == 54_972
}

test "a place with two spellings is no distance from itself" {
  expect distance(at(18, -66), at(18, -66)) == 0
  expect distance(at(18, 180), at(18, -180)) == 0
  expect distance(at(90, 10), at(90, -70)) == 0
}

test "a path follows the great circle, the short way round" {
  expect between(at(0, -66), at(0, -62), 1, 4) == at(0, -65)
  expect between(at(18, -66), at(14, -66), 1, 4) == at(17, -66)
  expect between(at(0, 179), at(0, -177), 3, 4) == at(0, -178)
  expect between(at(45, 0), at(45, 90), 1, 2) == at(54.73561, 45)
  expect between(at(90, 0), at(80, 30), 1, 2) == at(85, 30)
}

test "opposite sides of the earth still have a distance and a path" (from: Place) {
  to = at(
    -from.latitude,
    if from.longitude > 0 { from.longitude - 180 } else { from.longitude + 180 },
  )
  expect 19_950_000 < distance(from, to) < 20_050_000
  expect 9_950_000 < distance(from, between(from, to, 1, 2)) < 10_050_000
}

test "a distance is the same both ways" (from: Place, to: Place) {
  expect distance(from, to) == distance(to, from)
}

type Percent = Int where 0 <= it <= 100
type Step = Degrees where -1 <= it <= 1

test "a place between two others splits their distance in proportion" (
  from: Place,
  north: Step,
  east: Step,
  percent: Percent,
) {
  latitude = Latitude.of(from.latitude + north) else return
  longitude = Longitude.of(from.longitude + east) else return
  to = at(latitude, longitude)
  (whole, middle) = (distance(from, to), between(from, to, percent, 100))
  expect (distance(from, middle) - whole * percent / 100).abs() <= 5
  expect (distance(from, middle) + distance(middle, to) - whole).abs() <= 2
}
