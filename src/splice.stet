// Cuts a stretch out of a cable, and puts a repair's joints and new cable in its place.
part proofs/splice, proofs/splice_then_locate

import unicode
import ./earth
import ./names { Name, key_of }
import ./position { Position }
import ./route { CableMeters, Route, Segment, Shore, cable_in }

// The stretch that's cut out, in meters of the old cable from one shore.
pub data Cut { shore: Shore, start: Int, end: Int } where 0 <= start <= end

// `laid` runs from the joint at the cut's start to the joint at its end.
pub data Repair { cut: Cut, laid: Route }

// `removed` has the positions that were in the cut, or exactly at either end of it.
pub data Spliced { revised: Route, removed: List<Position> }

pub type Refusal =
  | name_removed(Text)
  | past_the_shore
  | name_in_use(Text)
  | out_of_reach(kept: Position, joint: Position, cable: CableMeters)

// The length of old cable that's left between this shore and the cut.
spec fn cable_left(list: Route, cut: Cut, shore: Shore) -> Int {
  if shore == cut.shore { cut.start } else { cable_in(list.segments) - cut.end }
}

// The first shore, and each position less than `reach` from it, is as it was. So is each segment on
// the way there.
spec fn keeps_first(list: Route, revised: Route, reach: Int) -> Bool {
  every count in 0..list.positions.size {
    if count == 0 or cable_in(list.segments[..count]) < reach {
      count < revised.positions.size
        and revised.positions[count] == list.positions[count]
        and revised.segments[..count] == list.segments[..count]
    }
  }
}

// The same, from the last shore.
spec fn keeps_last(list: Route, revised: Route, reach: Int) -> Bool {
  every index in 0..list.positions.size {
    shifted = index + revised.positions.size - list.positions.size
    if index == list.segments.size or cable_in(list.segments[index..]) < reach {
      shifted >= 0
        and revised.positions[shifted] == list.positions[index]
        and revised.segments[shifted..] == list.segments[index..]
    }
  }
}

// The cable from `start` to `end` meters from the first shore begins in segment `near` and ends in
// segment `far`. So the positions in the cut, counting any that's exactly at either end of it but
// never a shore, are those after `near`, up to and including `far`.
spec fn is_cut_in(list: Route, start: Int, end: Int, near: Int, far: Int) -> Bool {
  0 <= near <= far < list.segments.size
    and (near == 0 or cable_in(list.segments[..near]) < start)
    and start <= cable_in(list.segments[..near + 1])
    and cable_in(list.segments[..far]) <= end
    and (far == list.segments.size - 1 or end < cable_in(list.segments[..far + 1]))
}

// This fixes all of the result but the route distances of the two stubs.
spec fn is_replaced(
  list: Route,
  start: Int,
  end: Int,
  laid: Route,
  spliced: Spliced,
  near: Int,
  far: Int,
) -> Bool {
  (positions, segments) = (spliced.revised.positions, spliced.revised.segments)
  far_stub = near + 1 + laid.segments.size
  is_cut_in(list, start, end, near, far)
    and positions == list.positions[..near + 1] + laid.positions + list.positions[far + 1..]
    and spliced.removed == list.positions[near + 1..far + 1]
    and segments[..near] == list.segments[..near]
    and segments[near].cable == start - cable_in(list.segments[..near])
    and segments[near].notes == list.segments[near].notes
    and segments[near + 1..far_stub] == laid.segments
    and segments[far_stub].cable == cable_in(list.segments[..far + 1]) - end
    and segments[far_stub].notes == list.segments[far].notes
    and segments[far_stub + 1..] == list.segments[far + 1..]
}

// The same, for a repair that's measured from either shore.
spec fn is_spliced(list: Route, repair: Repair, spliced: Spliced, near: Int, far: Int) -> Bool {
  (cut, length) = (repair.cut, cable_in(list.segments))
  match cut.shore {
    :first => is_replaced(list, cut.start, cut.end, repair.laid, spliced, near, far)
    :last => is_replaced(
      list,
      length - cut.end,
      length - cut.start,
      repair.laid.reversed(),
      spliced,
      near,
      far,
    )
  }
}

// Position `joint` is the repair's first, and is `start` meters of cable from the cut's shore.
// Going away from that shore, the rest of the repair follows it, whole and in order.
spec fn has_repair_at(revised: Route, repair: Repair, joint: Int) -> Bool {
  (laid, size) = (repair.laid, repair.laid.segments.size)
  match repair.cut.shore {
    :first => 0 <= joint
      and joint + size <= revised.segments.size
      and cable_in(revised.segments[..joint]) == repair.cut.start
      and revised.positions[joint..joint + size + 1] == laid.positions
      and revised.segments[joint..joint + size] == laid.segments
    :last => size <= joint <= revised.segments.size
      and cable_in(revised.segments[joint..]) == repair.cut.start
      and revised.positions[joint - size..joint + 1] == laid.positions.reversed()
      and revised.segments[joint - size..joint] == laid.segments.reversed()
  }
}

// Each position between the shores is reported as removed, and its name is gone, if and only if
// it's in the cut.
spec fn removes_cut(list: Route, cut: Cut, spliced: Spliced) -> Bool {
  every index in 1..list.segments.size {
    distance = match cut.shore {
      :first => cable_in(list.segments[..index])
      :last => cable_in(list.segments[index..])
    }

    is_cut = cut.start <= distance <= cut.end
    spliced.removed.has(list.positions[index]) == is_cut
      and has_name(spliced.revised, list.positions[index]) == not is_cut
  }
}

// `all` has the earlier names, and then each position's, without the spaces around it.
spec fn adds_names(all: [Name], earlier: [Name], positions: [Position]) -> Bool {
  all.size == earlier.size + positions.size
    and all[..earlier.size] == earlier
    and every index, position in positions {
      all[earlier.size + index] == unicode.trim(position.name)
    }
}

spec fn has_name(list: Route, named: Position) -> Bool {
  any position in list.positions { position.key() == named.key() }
}

// The name is that of one of the list's positions, or of one that's been removed from it.
pub spec fn knows_name(list: Route, named: Position) -> Bool {
  has_name(list, named) or any name in list.removed { key_of(name) == named.key() }
}

spec fn has_new_names(laid: Route, list: Route) -> Bool {
  every joint in laid.positions {
    every position in list.positions { position.key() != joint.key() }
  }
}

// On each side of the cut, the old cable that's left reaches from the last position that's kept to
// the joint.
spec fn reaches_joints(
  list: Route,
  start: Int,
  end: Int,
  laid: Route,
  near: Int,
  far: Int,
) -> Bool {
  is_cut_in(list, start, end, near, far)
    and route.reaches(
      list.positions[near].place,
      laid.positions[0].place,
      start - cable_in(list.segments[..near]),
    )
    and route.reaches(
      list.positions[far + 1].place,
      laid.positions[laid.segments.size].place,
      cable_in(list.segments[..far + 1]) - end,
    )
}

spec fn is_in_reach(list: Route, start: Int, end: Int, laid: Route) -> Bool {
  any near in 0..list.segments.size {
    any far in 0..list.segments.size { reaches_joints(list, start, end, laid, near, far) }
  }
}

pub fn apply(list: Route, repair: Repair) -> Spliced {
  // A repair is accepted if and only if it has no removed name, its cut is on the cable, its names
  // are new, and the old cable reaches its joints. A refusal gives the first of those that's false.
  claim {
    (cut, length) = (repair.cut, cable_in(list.segments))
    if not route.are_unused(list.removed, repair.laid.positions) {
      fails :name_removed(_)
    } else if cut.end > length {
      fails :past_the_shore
    } else if not has_new_names(repair.laid, list) {
      fails :name_in_use(_)
    } else {
      (succeeds or fails :out_of_reach(_, _, _))
        and succeeds == match cut.shore {
          :first => is_in_reach(list, cut.start, cut.end, repair.laid)
          :last => is_in_reach(list, length - cut.end, length - cut.start, repair.laid.reversed())
        }
    }
  }

  // The new length is the old one, minus what was removed, plus what was inserted.
  claim if succeeds {
    cable_in(result.revised.segments)
      == cable_in(list.segments)
        - (repair.cut.end - repair.cut.start)
        + cable_in(repair.laid.segments)
  }

  // Positions outside the repair don't move, on the chart or along the cable from their own shore.
  claim if succeeds {
    keeps_first(list, result.revised, cable_left(list, repair.cut, :first))
  }

  claim if succeeds {
    keeps_last(list, result.revised, cable_left(list, repair.cut, :last))
  }

  // The joints and new cable go in where the cut says, and just the positions in the cut come out.
  claim if succeeds {
    any joint in 0..result.revised.positions.size { has_repair_at(result.revised, repair, joint) }
  }

  claim if succeeds { removes_cut(list, repair.cut, result) }

  // Nothing else is added or changed, but for the route distances of the two stubs.
  claim if succeeds {
    any near in 0..list.segments.size {
      any far in 0..list.segments.size { is_spliced(list, repair, result, near, far) }
    }
  }

  // Every joint goes in, and none was there before. So a repair can't be applied to its own result.
  claim if succeeds {
    every joint in repair.laid.positions {
      result.revised.positions.has(joint)
        and every position in list.positions { position.key() != joint.key() }
    }
  }

  // The list remembers the names that it did, and then those of the positions that came out.
  claim if succeeds {
    adds_names(result.revised.removed, list.removed, result.removed)
  }

  // So no name is ever forgotten.
  claim if succeeds {
    every named: Position {
      if knows_name(list, named) { knows_name(result.revised, named) }
    }
  }

  (cut, laid, length) = (repair.cut, repair.laid, list.cable_length())
  if removed_name(list, laid) is some(name) { fail Refusal.name_removed(name) }
  if cut.end > length { fail Refusal.past_the_shore }
  if name_in_use(list, laid) is some(name) { fail Refusal.name_in_use(name) }

  spec (start, end) = (cable_left(list, cut, :first), length - cable_left(list, cut, :last))
  spec (near, far) = (list.earliest_spot(start).segment, list.latest_spot(end).segment)
  spliced = match cut.shore {
    :first => replace_stretch(list, cut.start, cut.end, laid)
    :last => replace_stretch(list, length - cut.end, length - cut.start, laid.reversed())
  }

  proof repair_is_in_place(list, repair, spliced, near, far)
  proof cut_is_gone(list, repair, spliced, near, far)
  prove every named: Position {
    if knows_name(list, named) { knows_name(spliced.revised, named) }
  } by {
    name_is_kept(list, repair, spliced, near, far, named)
  }

  spliced
}

fn removed_name(list: Route, laid: Route) -> Text? {
  claim (result is none) == route.are_unused(list.removed, laid.positions)

  removed = Set.of(list.removed_keys())
  laid.positions.first_where(position => removed.has(position.key()))?.name
}

// A repair can't even reuse the name of a position that it removes. That's what stops the same
// repair from being applied to the list that it produced.
fn name_in_use(list: Route, laid: Route) -> Text? {
  claim (result is none) == has_new_names(laid, list)

  used = Set.of(list.positions.map(position => position.key()))
  laid.positions.first_where(position => used.has(position.key()))?.name
}

// Here `start`, `end` and the order of `laid` all go from the first shore.
fn replace_stretch(list: Route, start: Int, end: Int, laid: Route) -> Spliced {
  proved require 0 <= start <= end <= cable_in(list.segments) and has_new_names(laid, list)
  proved require route.are_unused(list.removed, laid.positions)
  claim if succeeds {
    adds_names(result.revised.removed, list.removed, result.removed)
  }

  claim if is_in_reach(list, start, end, laid) { succeeds } else { fails :out_of_reach(_, _, _) }
  claim if succeeds {
    cable_in(result.revised.segments)
      == cable_in(list.segments) - (end - start) + cable_in(laid.segments)
  }

  claim if succeeds {
    is_replaced(
      list,
      start,
      end,
      laid,
      result,
      list.earliest_spot(start).segment,
      list.latest_spot(end).segment,
    )
  }

  claim if succeeds { keeps_first(list, result.revised, start) }
  claim if succeeds {
    keeps_last(list, result.revised, cable_in(list.segments) - end)
  }

  claim if succeeds {
    every joint in laid.positions { result.revised.positions.has(joint) }
  }

  (near, far) = (list.earliest_spot(start), list.latest_spot(end))
  proof cut_is_in_one_place(list, start, end, laid, near.segment, far.segment)
  (near_segment, far_segment) = (list.segments[near.segment], list.segments[far.segment])
  near_stub = stub(list.positions[near.segment], laid.shore(:first), near.offset, near_segment)
  far_stub = stub(
    list.positions[far.segment + 1],
    laid.shore(:last),
    far_segment.cable - far.offset,
    far_segment,
  )

  // The far stub is charted toward its joint, which is against the list's direction.
  proof earth.same_both_ways(list.positions[far.segment + 1].place, laid.shore(:last).place)

  removed = list.positions[near.segment + 1..far.segment + 1]
  remembered = with_names_of(list.removed, removed)

  // These are why the revised list passes `check`.
  proof removed_stay_unique(list, laid, near.segment, far.segment, remembered)
  proof names_stay_unique(list, laid, near.segment, far.segment)  // No two positions share a name.
  proof stays_charted(list, laid, near.segment, far.segment, near_stub, far_stub)
  revised = Route(
    list.positions[..near.segment + 1] + laid.positions + list.positions[far.segment + 1..],
    list.segments[..near.segment]
      + [near_stub]
      + laid.segments
      + [far_stub]
      + list.segments[far.segment + 1..],
    remembered,
  )

  proof same_tail(list, revised, far.segment + 1, cable_in(list.segments) - end)
  Spliced { revised, removed: copy removed }
}

fn with_names_of(earlier: [Name], positions: [Position]) -> List<Name> {
  claim adds_names(result, earlier, positions)

  var all = copy earlier
  for position in positions { all.push(names.trimmed(position.name)) }

  all
}

// Returns what's left of a segment that was cut. The ship lifts the cut end and lays it down at the
// joint, so the cable keeps its length, but its route distance has to be charted again.
fn stub(kept: Position, joint: Position, cable: CableMeters, original: Segment) -> Segment {
  route.charted_segment(kept.place, joint.place, cable, original.notes)
    else fail Refusal.out_of_reach(kept, joint, cable)
}
