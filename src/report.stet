// The text that the commands print for people.
import ./route { Route }

pub fn summary(list: Route) -> Text {
  (first, last) = (list.positions[0], list.positions[list.segments.size])
  (distance, cable) = (list.route_distance(), list.cable_length())
  """
    {first.name} to {last.name}: {list.positions.size} positions
    route distance: {distance} m
    cable length: {cable} m
    slack: {cable - distance} m{share_of_route(cable - distance, distance)}
    """
}

fn share_of_route(slack: Int, distance: Int) -> Text {
  if distance == 0 { return "" }
  " ({(100.0 * F64(slack) / F64(distance)).to_fixed(2)}%)"
}
