part of splice

// Where a fault is placed once the cable has been repaired. This is part of splice, since it builds
// on the terms of that module's claims.
import ../fault { locate }
import ../route { Spot, cable_to, is_on }

// The spot is in a segment, and isn't at either of its ends.
spec fn is_inside(list: Route, spot: Spot) -> Bool {
  is_on(list, spot) and 0 < spot.offset < list.segments[spot.segment].cable
}

// A fault on the new cable is placed between the repair's own positions. `spot` is on the repair as
// it was listed, going away from the cut's shore.
pub proof fn fault_on_new_cable(list: Route, repair: Repair, spot: Spot, distance: Int) {
  spec (cut, laid) = (repair.cut, repair.laid)

  require is_inside(laid, spot) and distance == cut.start + cable_to(laid, :first, spot)
  require distance <= Int.max_value()

  claim if apply(list, repair) returns spliced
      and locate(spliced.revised, cut.shore, distance) returns estimate {
    (near, far) = (laid.positions[spot.segment].place, laid.positions[spot.segment + 1].place)
    cable = laid.segments[spot.segment].cable
    estimate is some(found)
      and found.place == match cut.shore {
        :first => earth.between(near, far, spot.offset, cable)
        :last => earth.between(far, near, cable - spot.offset, cable)
      }
  }

  if apply(list, repair) returns spliced
      and locate(spliced.revised, cut.shore, distance) returns estimate {
    revised = spliced.revised
    prove every joint in 0..revised.positions.size {
      if has_repair_at(revised, repair, joint) {
        estimate is some(found) and is_same_spot(revised, repair, spot, found.spot)
      }
    } by {
      spot_on_new_cable(revised, repair, joint, spot, distance)
    }
  }
}

// `found` is on the revised list, between the same two positions as `spot` is on the repair.
spec fn is_same_spot(revised: Route, repair: Repair, spot: Spot, found: Spot) -> Bool {
  require is_on(repair.laid, spot)

  (laid, index) = (repair.laid, spot.segment)
  is_on(revised, found)
    and revised.segments[found.segment] == laid.segments[index]
    and match repair.cut.shore {
      :first => revised.positions[found.segment] == laid.positions[index]
        and revised.positions[found.segment + 1] == laid.positions[index + 1]
        and found.offset == spot.offset
      :last => revised.positions[found.segment] == laid.positions[index + 1]
        and revised.positions[found.segment + 1] == laid.positions[index]
        and found.offset == laid.segments[index].cable - spot.offset
    }
}

proof fn spot_on_new_cable(revised: Route, repair: Repair, joint: Int, spot: Spot, distance: Int) {
  spec (cut, laid) = (repair.cut, repair.laid)

  require has_repair_at(revised, repair, joint) and is_inside(laid, spot)
  require distance == cut.start + cable_to(laid, :first, spot)

  claim 0 <= distance <= cable_in(revised.segments)
  claim every found: Spot {
    if is_on(revised, found) and cable_to(revised, cut.shore, found) == distance {
      is_same_spot(revised, repair, spot, found)
    }
  }

  (segments, passed) = (revised.segments, laid.segments[..spot.segment])
  segment = if cut.shore is :first { joint + spot.segment } else { joint - 1 - spot.segment }
  prove segments[segment] == laid.segments[spot.segment]
  offset = if cut.shore is :first {
    Int(spot.offset)
  } else {
    segments[segment].cable - spot.offset
  }

  if cut.shore is :first {
    prove segments[..segment] == segments[..joint] + passed
    prove cable_in(segments[..segment]) + offset == distance
  } else {
    prove segments[segment..] == [segments[segment]] + passed.reversed() + segments[joint..]
    prove cable_in(segments[segment..]) - offset == distance
  }

  prove every found: Spot {
    if is_on(revised, found) and cable_to(revised, cut.shore, found) == distance {
      found.segment == segment and found.offset == offset
    }
  } by {
    only_spot(revised, cut.shore, segment, offset, found)
  }
}

// A fault in a segment that ends before the cut is placed where it was, at the same distance from
// its own shore.
pub proof fn fault_on_old_cable(
  list: Route,
  repair: Repair,
  shore: Shore,
  spot: Spot,
  distance: Int,
) {
  require is_inside(list, spot) and distance == cable_to(list, shore, spot)
  require distance <= Int.max_value()
  require cable_left(list, repair.cut, shore) > match shore {
    :first => cable_in(list.segments[..spot.segment + 1])
    :last => cable_in(list.segments[spot.segment..])
  }

  claim if apply(list, repair) returns spliced
      and locate(list, shore, distance) returns before
      and locate(spliced.revised, shore, distance) returns after {
    before is some(was) and after is some(now) and now.place == was.place
  }

  if apply(list, repair) returns spliced
      and locate(list, shore, distance) returns before
      and locate(spliced.revised, shore, distance) returns after {
    revised = spliced.revised
    segment = spot.segment
      + if shore is :first { 0 } else { revised.positions.size - list.positions.size }

    prove if shore is :last { revised.segments[segment..] == list.segments[spot.segment..] }
    prove revised.positions[segment] == list.positions[spot.segment]
    prove revised.positions[segment + 1] == list.positions[spot.segment + 1]
    prove revised.segments[segment] == list.segments[spot.segment]
    prove 0 <= distance <= cable_in(list.segments) and distance <= cable_in(revised.segments)
    if before is some(was) { only_spot(list, shore, spot.segment, spot.offset, was.spot) }
    if after is some(now) { only_spot(revised, shore, segment, spot.offset, now.spot) }
  }
}

// No other spot is as far from the shore as one that's inside a segment.
proof fn only_spot(list: Route, shore: Shore, segment: Int, offset: Int, found: Spot) {
  require 0 <= segment < list.segments.size and 0 < offset < list.segments[segment].cable
  require is_on(list, found)
    and cable_to(list, shore, found) == match shore {
      :first => cable_in(list.segments[..segment]) + offset
      :last => cable_in(list.segments[segment..]) - offset
    }

  claim found.segment == segment and found.offset == offset
}
