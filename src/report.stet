// The text that the commands print for people.
import ./fault { Estimate }
import ./route { Route, Shore }

pub fn summary(list: Route) -> Text {
  (first, last) = (list.shore(:first), list.shore(:last))
  (distance, cable) = (list.route_distance(), list.cable_length())
  """
    {first.name} to {last.name}: {list.positions.size} positions
    route distance: {distance} m
    cable length: {cable} m
    slack: {cable - distance} m{share_of_route(cable - distance, distance)}
    """
}

fn share_of_route(slack: Int, distance: Int) -> Text {
  if distance == 0 { return "" }
  " ({(100.0 * F64(slack) / F64(distance)).to_fixed(2)}%)"
}

pub fn not_a_shore(list: Route, name: Str) -> Text {
  "\"{name}\" isn't a shore of this cable, which runs from {list.shore(:first).name} to {list.shore(:last).name}"
}

pub fn off_the_cable(list: Route, distance: Int) -> Text {
  "{distance} m is off the cable, which is {list.cable_length()} m long"
}

pub fn estimate(list: Route, shore: Shore, distance: Int, found: Estimate) -> Text {
  spot = found.spot
  (before, after) = (list.positions[spot.segment], list.positions[spot.segment + 1])
  rest = list.segments[spot.segment].cable - spot.offset
  (near, far) = (list.shore(shore), list.shore(if shore is :first { :last } else { :first }))
  """
    estimated position: {found.place}
    between: {before.name} ({spot.offset} m of cable away) and {after.name} ({rest} m)
    cable length: {distance} m from {near.name}, {list.cable_length() - distance} m from {far.name}
    route distance: {fault.route_distance_to(list, shore, spot)} m from {near.name}
    """
}
