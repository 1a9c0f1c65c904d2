// Turns a fault's distance along the cable into an estimated position.
import ./earth { Place }
import ./route { Route, Shore, Spot, cable_in, cable_to, is_on }

pub data Estimate { spot: Spot, place: Place }

// `distance` is the length of cable from the shore. Returns none if that's off the cable. A
// segment's slack is taken to be spread evenly along it.
pub fn locate(list: Route, shore: Shore, distance: Int) -> Estimate? {
  claim (result is not none) == (0 <= distance <= cable_in(list.segments))
  claim if result is some(Estimate { spot, place }) {
    is_on(list, spot)
      and cable_to(list, shore, spot) == distance
      and place == earth.between(
        list.positions[spot.segment].place,
        list.positions[spot.segment + 1].place,
        spot.offset,
        list.segments[spot.segment].cable,
      )
  }

  length = list.cable_length()
  if not (0 <= distance <= length) { return none }

  spot = list.earliest_spot(match shore {
    :first => distance
    :last => length - distance
  })

  (from, to) = (list.positions[spot.segment], list.positions[spot.segment + 1])
  cable = list.segments[spot.segment].cable
  Estimate { spot, place: earth.between(from.place, to.place, spot.offset, cable) }
}

// The two shore stations never send the ship to different places.
pub proof fn shores_agree(list: Route, from_first: Int, from_last: Int) {
  require from_first + from_last == cable_in(list.segments)
  claim locate(list, :first, from_first) == locate(list, :last, from_last)
}

// Returns the distance over the chart from the shore to the spot, to the nearest meter.
pub fn route_distance_to(list: Route, shore: Shore, spot: Spot) -> Int {
  segment = list.segments[spot.segment]
  var from_first = list.segments[..spot.segment].sum(earlier => Int(earlier.route))
  if spot.offset > 0 {
    from_first += Int(segment.route).mul_div(spot.offset, segment.cable, :half_up)
      else panic("the spot is within its segment")
  }

  match shore {
    :first => from_first
    :last => list.route_distance() - from_first
  }
}
