// Distances and paths on the surface of the WGS 84 ellipsoid. This module knows nothing of cable.

const equatorial_radius = 6_378_137.0
const flattening = 1.0 / 298.257223563

// A millionth of a degree is about 11 cm.
pub type Degrees = Decimal(6)
pub type Latitude = Degrees where -90 <= it <= 90
pub type Longitude = Degrees where -180 <= it <= 180

pub data Place { latitude: Latitude, longitude: Longitude }

pub Place is Shown {
  fn text(self) -> Text { "{@latitude}, {@longitude}" }
}

fn radians(angle: Degrees) -> F64 { F64(angle).to_radians() }

fn degrees(angle: F64) -> Degrees {
  Degrees.from_float(angle.to_degrees(), :half_even) else panic("an angle is finite")
}

// Returns the shortest distance in whole meters. The places are put in order first, so that
// rounding can't give a segment one length from each end.
pub fn distance(from: Place, to: Place) -> Int {
  claim result >= 0

  if (from.latitude, from.longitude) <= (to.latitude, to.longitude) {
    andoyer_distance(from, to)
  } else {
    andoyer_distance(to, from)
  }
}

pub proof fn same_both_ways(from: Place, to: Place) {
  claim distance(from, to) == distance(to, from)
}

// This is the distance on a sphere, corrected for the earth's flattening. It's good to about 1 part
// in 50,000 at a cable's scale.
fn andoyer_distance(from: Place, to: Place) -> Int {
  middle = (radians(from.latitude) + radians(to.latitude)) / 2.0
  north = (radians(to.latitude) - radians(from.latitude)) / 2.0
  east = (radians(to.longitude) - radians(from.longitude)) / 2.0

  // These are the squared sine and cosine of half the angle between the two places.
  sine_squared = (north.sin() * east.cos()).powi(2) + (middle.cos() * east.sin()).powi(2)
  cosine_squared = (north.cos() * east.cos()).powi(2) + (middle.sin() * east.sin()).powi(2)
  if sine_squared == 0.0 { return 0 }

  half_angle = sine_squared.sqrt().atan2(cosine_squared.sqrt())
  ratio = (sine_squared * cosine_squared).sqrt() / half_angle
  correction = (3.0 * ratio - 1.0) * (middle.sin() * north.cos()).powi(2) / (2.0 * cosine_squared)
    - (3.0 * ratio + 1.0) * (middle.cos() * north.sin()).powi(2) / (2.0 * sine_squared)
  meters = 2.0 * half_angle * equatorial_radius * (1.0 + flattening * correction)
  meters.round().to_int(low: 0) else panic("a distance on earth is finite and not negative")
}

// Returns the place that lies `part` out of `whole` along the great circle between two others.
pub fn between(from: Place, to: Place, part: Int, whole: Int) -> Place {
  require 0 <= part <= whole
  claim if part == 0 { result == from } else if part == whole { result == to }

  if part == 0 { return from }
  if part == whole { return to }

  (start, end) = (radians(from.latitude), radians(to.latitude))
  turn = radians(to.longitude) - radians(from.longitude)

  // This is the direction of `to` from the earth's center, on the axes of someone at `from`.
  east = end.cos() * turn.sin()
  north = start.cos() * end.sin() - start.sin() * end.cos() * turn.cos()
  up = start.sin() * end.sin() + start.cos() * end.cos() * turn.cos()
  bearing = east.atan2(north)
  angle = east.hypot(north).atan2(up) * F64(part) / F64(whole)

  // This is the result's direction, with z toward the north pole and x under `from`.
  x = start.cos() * angle.cos() - start.sin() * angle.sin() * bearing.cos()
  y = angle.sin() * bearing.sin()
  z = start.sin() * angle.cos() + start.cos() * angle.sin() * bearing.cos()
  longitude = radians(from.longitude) + y.atan2(x)
  Place {
    latitude: degrees(z.atan2(x.hypot(y))),
    longitude: degrees(longitude.sin().atan2(longitude.cos())),
  }
}
