// Combines what test readings allow into stretches for the ship to search, and says what's in them.
import ./reading { Stretch }
import ./route { Route, Shore }

// What the reading on a line of a file saw: a fault somewhere in this stretch.
pub data Sighting { line: Int, toward: Shore, stretch: Stretch }

pub type Conflict =
  // They face the same shore, but have no point in common. `earlier` is nearer the first shore.
  | disagree(earlier: Sighting, later: Sighting)
  // The stretches from the two directions have passed each other, by this many meters.
  | passed(meters: Int)

// Returns a stretch for each fault, in list order.
pub fn faults(sightings: [Sighting]) -> List<Stretch> {
  match (common_stretch(sightings, :last), common_stretch(sightings, :first)) {
    (some(outward), some(back)) => reconcile(outward, back)
    (some(only), none) | (none, some(only)) => [only]
    (none, none) => []
  }
}

// Returns the stretch that all the sightings toward this shore allow, or none if there are none.
fn common_stretch(sightings: [Sighting], toward: Shore) -> Stretch? {
  facing = sightings.filter(sighting => sighting.toward == toward)
  ends_first = try facing.min_by(sighting => sighting.stretch.end)
  starts_last = try facing.max_by(sighting => sighting.stretch.start)
  (start, end) = (starts_last.stretch.start, ends_first.stretch.end)
  if start > end { fail Conflict.disagree(ends_first, starts_last) }
  Stretch { start, end }
}

// `outward` was seen toward the last shore, and `back` toward the first.
fn reconcile(outward: Stretch, back: Stretch) -> List<Stretch> {
  if outward.end < back.start { return [outward, back] }
  if outward.start > back.end { fail Conflict.passed(outward.start - back.end) }
  [Stretch { start: max(outward.start, back.start), end: min(outward.end, back.end) }]
}

// Something that's in a stretch: a position, or so many meters of a segment, by its index.
pub type Piece = position(Size) | cable(segment: Size, meters: Int)

// Returns each position in the stretch, and each segment with a meter or more in it, in list order.
pub fn pieces(list: Route, stretch: Stretch) -> List<Piece> {
  var found = List<Piece>(), passed = 0
  for index, segment in list.segments {
    if stretch.holds(passed) { found.push(:position(index)) }
    meters = min(passed + segment.cable, stretch.end) - max(passed, stretch.start)
    if meters > 0 { found.push(:cable(index, meters)) }
    passed += segment.cable
  }

  if stretch.holds(passed) { found.push(:position(list.segments.size)) }
  found
}
