// A cable as its list describes it: positions on the seabed, and the segments between them.
import ./earth { Place }
import ./names { Key, Name, key_of }
import ./position { Position }
import ./records

// This is 25 times round the earth. It's only here so that lengths add up without overflow.
pub const max_segment_meters = 1_000_000_000

// A length of cable, including its slack.
pub type CableMeters = Int where 0 <= it <= max_segment_meters

// A distance over the chart. It's a distinct type, so that it can't be used as a length of cable.
pub type RouteMeters = distinct Int where 0 <= it <= 1_000_000_000

pub type Notes = List<Text> where not records.hides_record(it)

pub data Segment { route: RouteMeters, cable: CableMeters, notes: Notes } where Int(route) <= cable

// Segment i runs from position i to position i + 1. The first and last positions are the shores.
pub type Route {
  pub readonly positions: List<Position>,
  pub readonly segments: List<Segment>,
  // The names that repairs have taken out or renames have replaced, with the earliest first.
  pub readonly removed: List<Name>,
} where segments.size >= 1 and positions.size == segments.size + 1
  // Every list passes the checks of a file, whether it was read, spliced or renamed.
  claim has_unique_names(@positions)
  claim are_distinct(@removed) and are_unused(@removed, @positions)
  claim is_charted(@positions, @segments)

pub fn Route.new(
  take positions: List<Position>,
  take segments: List<Segment>,
  take removed: List<Name>,
) -> Route {
  proved require has_unique_names(positions) and is_charted(positions, segments)
  proved require are_distinct(removed) and are_unused(removed, positions)

  Route { positions, segments, removed }
}

pub spec fn has_unique_names(positions: [Position]) -> Bool {
  every later in 0..positions.size {
    every earlier in 0..later { positions[earlier].key() != positions[later].key() }
  }
}

pub spec fn are_distinct(names: [Name]) -> Bool {
  every later in 0..names.size {
    every earlier in 0..later { key_of(names[earlier]) != key_of(names[later]) }
  }
}

// No position has one of the names.
pub spec fn are_unused(names: [Name], positions: [Position]) -> Bool {
  every name in names {
    every position in positions { position.key() != key_of(name) }
  }
}

// Each segment's route distance agrees with the positions at its ends.
pub spec fn is_charted(positions: [Position], segments: [Segment]) -> Bool {
  positions.size == segments.size + 1 and every i in 0..segments.size {
    spans(segments[i], positions[i].place, positions[i + 1].place)
  }
}

pub spec fn spans(segment: Segment, from: Place, to: Place) -> Bool {
  charted = earth.distance(from, to)
  100 * ((Int(segment.route) - charted).abs() - 20) <= charted
}

pub fn Route.reversed(self) -> Route {
  claim result.positions == @positions.reversed() and result.segments == @segments.reversed()
  claim cable_in(result.segments) == cable_in(@segments)

  prove every i in 0..@segments.size {
    spans(@segments[i], @positions[i + 1].place, @positions[i].place)
  } by {
    earth.same_both_ways(@positions[i].place, @positions[i + 1].place)
  }

  Route { positions: @positions.reversed(), segments: @segments.reversed(), removed: @removed }
}

// The exact length of the cable in some segments, for claims.
pub spec fn cable_in(segments: [Segment]) -> Int { segments.sum(segment => segment.cable) }

pub fn Route.cable_length(self) -> Int {
  claim result == cable_in(@segments)

  @segments.sum(segment => segment.cable)
}

pub fn Route.route_distance(self) -> Int { @segments.sum(segment => Int(segment.route)) }

// Surveys differ in their model of the earth and round their coordinates, so a route distance may
// be off by 1% plus 20 m from the distance that we chart between its ends.
pub fn agrees_with_chart(route: RouteMeters, charted: Int) -> Bool {
  (Int(route) - charted).abs() <= charted / 100 + 20
}

// This much cable can join the two places, within that tolerance.
pub spec fn reaches(from: Place, to: Place, cable: Int) -> Bool {
  charted = earth.distance(from, to)
  100 * (charted - cable - 20) <= charted
}

// Returns a segment whose route distance comes from the chart, or none if its cable can't reach. If
// the cable only reaches within the chart's tolerance, it's taken to lie straight, with no slack.
pub fn charted_segment(from: Place, to: Place, cable: CableMeters, notes: Notes) -> Segment? {
  claim (result is not none) == reaches(from, to, cable)
  claim if result is some(segment) {
    segment.cable == cable
      and segment.notes == notes
      and spans(segment, from, to)
      and Int(segment.route) == min(earth.distance(from, to), cable)
  }

  charted = earth.distance(from, to)
  route = RouteMeters(min(charted, cable))
  if agrees_with_chart(route, charted) { Segment { route, cable, notes } } else { none }
}

// A name is a removed one if this has its key. It's a list, since a Set only pays for itself where
// there are many names to look up.
pub fn Route.removed_keys(self) -> List<Key> {
  claim every key: Key {
    result.has(key) == any name in @removed { key_of(name) == key }
  }

  @removed.map(name => key_of(name))
}

pub type Shore = first | last

pub fn Route.shore(self, shore: Shore) -> read Position {
  match shore {
    :first => @positions[0]
    :last => @positions[@segments.size]
  }
}

pub fn Route.shore_names(self) -> (Str, Str) { (@shore(:first).name, @shore(:last).name) }

pub fn Route.shore_named(self, name: Str) -> Shore? {
  // A distance is never measured from the wrong end.
  claim (result == :first) == (key_of(name) == @positions[0].key())
  claim (result == :last) == (key_of(name) == @positions[@positions.size - 1].key())

  key = key_of(name)
  if @shore(:first).key() == key {
    :first
  } else if @shore(:last).key() == key {
    :last
  } else {
    none
  }
}

// A point on the cable, `offset` meters of cable after the start of a segment.
pub data Spot { segment: Size, offset: CableMeters }

pub spec fn is_on(list: Route, spot: Spot) -> Bool {
  spot.segment < list.segments.size and spot.offset <= list.segments[spot.segment].cable
}

// The cable that a test set on this shore would measure to the spot.
pub spec fn cable_to(list: Route, shore: Shore, spot: Spot) -> Int {
  require is_on(list, spot)

  match shore {
    :first => cable_in(list.segments[..spot.segment]) + spot.offset
    :last => cable_in(list.segments[spot.segment..]) - spot.offset
  }
}

// Returns the spot at this length of cable from the first shore. Where segments meet, it's the end
// of the earliest one.
pub fn Route.earliest_spot(self, distance: Int) -> Spot {
  proved require 0 <= distance <= cable_in(@segments)
  claim is_on(self, result) and cable_to(self, :first, result) == distance
  claim result.offset > 0 or result.segment == 0
  claim never panics

  var left = distance
  for index, segment in @segments {
    invariant left == distance - cable_in(@segments[..index]) and (index == 0 or left > 0)

    if left <= segment.cable { return Spot { segment: index, offset: left } }
    left -= segment.cable
  }

  panic("the distance is within the cable")
}

// Like `earliest_spot`, but where segments meet, it's the start of the latest one.
pub fn Route.latest_spot(self, distance: Int) -> Spot {
  proved require 0 <= distance <= cable_in(@segments)
  claim is_on(self, result) and cable_to(self, :first, result) == distance
  claim result.offset < @segments[result.segment].cable or result.segment == @segments.size - 1
  claim never panics
  claim terminates

  var spot = @earliest_spot(distance)
  while spot.offset == @segments[spot.segment].cable and spot.segment < @segments.size - 1 {
    spot = Spot { segment: spot.segment + 1, offset: 0 }
  }

  spot
}
