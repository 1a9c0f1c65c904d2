// Combines what test readings allow into stretches for the ship to search, and says what's in them.
part proofs/search

import ./reading { Stretch }
import ./route { Route, Shore, cable_in }

// What the reading on a line of a file saw: a fault somewhere in this stretch.
pub data Sighting { line: Int, toward: Shore, stretch: Stretch }

pub type Conflict =
  // They face the same shore, but have no point in common. `earlier` is nearer the first shore.
  | disagree(earlier: Sighting, later: Sighting)
  // The stretches from the two directions have passed each other, by this many meters.
  | passed(meters: Int)

// There's a sighting toward this shore, and the stretch is just what all such sightings share.
spec fn is_common(sightings: [Sighting], toward: Shore, stretch: Stretch) -> Bool {
  (any seen in sightings {
    seen.toward == toward and seen.stretch.start == stretch.start
  })
    and (any seen in sightings { seen.toward == toward and seen.stretch.end == stretch.end })
    and every seen in sightings {
      if seen.toward == toward {
        seen.stretch.start <= stretch.start and stretch.end <= seen.stretch.end
      }
    }
}

pub spec fn all_hold(sightings: [Sighting], point: Int) -> Bool {
  every seen in sightings { seen.stretch.start <= point <= seen.stretch.end }
}

spec fn disagree(sightings: [Sighting], earlier: Sighting, later: Sighting) -> Bool {
  sightings.has(earlier)
    and sightings.has(later)
    and earlier.toward == later.toward
    and earlier.stretch.end < later.stretch.start
}

// Returns a stretch for each fault, in list order.
pub fn faults(sightings: [Sighting]) -> List<Stretch> {
  // If any point suits every reading, there's one stretch, and it holds that point. A lone stretch
  // holds no other.
  claim every point: Int {
    (sightings.size > 0 and all_hold(sightings, point))
      == (succeeds and result.size == 1 and result[0].holds(point))
  }

  // There are two just when the directions fall short of each other.
  claim if succeeds {
    result.size <= 2 and result.is_empty() == sightings.is_empty()
  }

  claim if succeeds and result.size == 2 {
    is_common(sightings, :last, result[0])
      and is_common(sightings, :first, result[1])
      and result[0].end < result[1].start
  }

  claim every outward: Stretch {
    every back: Stretch {
      if is_common(sightings, :last, outward) and is_common(sightings, :first, back) {
        if outward.end < back.start {
          succeeds and result == [outward, back]
        } else if outward.start > back.end {
          fails :passed(meters) and meters == outward.start - back.end
        } else {
          succeeds and result.size == 1
        }
      }
    }
  }

  // Readings are said to disagree if and only if two do, and the two that are named do.
  claim if fails :disagree(earlier, later) { disagree(sightings, earlier, later) }
  claim every earlier in sightings {
    every later in sightings {
      if disagree(sightings, earlier, later) { fails :disagree(_, _) }
    }
  }

  match (common_stretch(sightings, :last), common_stretch(sightings, :first)) {
    (some(outward), some(back)) => reconcile(outward, back)
    (some(only), none) | (none, some(only)) => [only]
    (none, none) => []
  }
}

// Returns the stretch that all the sightings toward this shore allow, or none if there are none.
fn common_stretch(sightings: [Sighting], toward: Shore) -> Stretch? {
  claim if succeeds {
    if result is some(stretch) {
      is_common(sightings, toward, stretch)
    } else {
      every seen in sightings { seen.toward != toward }
    }
  }

  claim if fails {
    fails :disagree(earlier, later)
      and earlier.toward == toward
      and disagree(sightings, earlier, later)
  }

  facing = sightings.filter(sighting => sighting.toward == toward)
  ends_first = try facing.min_by(sighting => sighting.stretch.end)
  starts_last = try facing.max_by(sighting => sighting.stretch.start)
  (start, end) = (starts_last.stretch.start, ends_first.stretch.end)
  if start > end { fail Conflict.disagree(ends_first, starts_last) }
  Stretch { start, end }
}

// `outward` was seen toward the last shore, and `back` toward the first.
fn reconcile(outward: Stretch, back: Stretch) -> List<Stretch> {
  if outward.end < back.start { return [outward, back] }
  if outward.start > back.end { fail Conflict.passed(outward.start - back.end) }
  [Stretch { start: max(outward.start, back.start), end: min(outward.end, back.end) }]
}

// Something that's in a stretch: a position, or so many meters of a segment, by its index.
pub type Piece = position(Size) | cable(segment: Size, meters: Int)

spec fn cable_of(pieces: [Piece]) -> Int {
  pieces.sum(piece => if piece is :cable(_, meters) { meters } else { 0 })
}

// Where the piece comes among a list's alternating records.
spec fn record_of(piece: Piece) -> Int {
  match piece {
    :position(index) => 2 * index
    :cable(index, _) => 2 * index + 1
  }
}

spec fn is_in(list: Route, stretch: Stretch, piece: Piece) -> Bool {
  match piece {
    :position(index) => index < list.positions.size
      and stretch.start <= cable_in(list.segments[..index]) <= stretch.end
    :cable(index, meters) => index < list.segments.size
      and meters > 0
      and meters
        == min(cable_in(list.segments[..index + 1]), stretch.end)
          - max(cable_in(list.segments[..index]), stretch.start)
  }
}

// Returns each position in the stretch, and each segment with a meter or more in it, in list order.
pub fn pieces(list: Route, stretch: Stretch) -> List<Piece> {
  claim if stretch.end <= cable_in(list.segments) {
    cable_of(result) == stretch.end - stretch.start
  }

  claim every piece: Piece { result.has(piece) == is_in(list, stretch, piece) }
  claim every i in 1..result.size { record_of(result[i - 1]) < record_of(result[i]) }

  var found = List<Piece>(), passed = 0
  for index, segment in list.segments {
    invariant passed == cable_in(list.segments[..index])
    invariant cable_of(found) == max(min(passed, stretch.end) - stretch.start, 0)
    invariant every piece: Piece {
      found.has(piece) == (record_of(piece) < 2 * index and is_in(list, stretch, piece))
    }

    if stretch.holds(passed) { found.push(:position(index)) }
    meters = min(passed + segment.cable, stretch.end) - max(passed, stretch.start)
    if meters > 0 { found.push(:cable(index, meters)) }
    passed += segment.cable
  }

  if stretch.holds(passed) { found.push(:position(list.segments.size)) }
  found
}
