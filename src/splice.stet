// Cuts a stretch out of a cable, and puts a repair's joints and new cable in its place.
part proofs/splice

import ./earth
import ./position { Position }
import ./route { CableMeters, Route, Segment, Shore, cable_in }

// The stretch that's cut out, in meters of the old cable from one shore.
pub data Cut { shore: Shore, start: Int, end: Int } where 0 <= start <= end

// `laid` runs from the joint at the cut's start to the joint at its end.
pub data Repair { cut: Cut, laid: Route }

// `removed` has the positions that were in the cut, or exactly at either end of it.
pub data Spliced { revised: Route, removed: List<Position> }

pub type Refusal =
  | past_the_shore
  | name_in_use(Text)
  | out_of_reach(kept: Position, joint: Position, cable: CableMeters)

// The length of old cable that's left between this shore and the cut.
spec fn cable_left(list: Route, cut: Cut, shore: Shore) -> Int {
  if shore == cut.shore { cut.start } else { cable_in(list.segments) - cut.end }
}

// The first shore, and each position less than `reach` from it, is as it was. So is each segment on
// the way there.
spec fn keeps_first(list: Route, revised: Route, reach: Int) -> Bool {
  every count in 0..list.positions.size {
    if count == 0 or cable_in(list.segments[..count]) < reach {
      count < revised.positions.size
        and revised.positions[count] == list.positions[count]
        and revised.segments[..count] == list.segments[..count]
    }
  }
}

// The same, from the last shore.
spec fn keeps_last(list: Route, revised: Route, reach: Int) -> Bool {
  every index in 0..list.positions.size {
    shifted = index + revised.positions.size - list.positions.size
    if index == list.segments.size or cable_in(list.segments[index..]) < reach {
      shifted >= 0
        and revised.positions[shifted] == list.positions[index]
        and revised.segments[shifted..] == list.segments[index..]
    }
  }
}

spec fn has_new_names(laid: Route, list: Route) -> Bool {
  every joint in laid.positions {
    every position in list.positions { position.key() != joint.key() }
  }
}

pub fn apply(list: Route, repair: Repair) -> Spliced {
  // The new length is the old one, minus what was removed, plus what was inserted.
  claim if succeeds {
    cable_in(result.revised.segments)
      == cable_in(list.segments)
        - (repair.cut.end - repair.cut.start)
        + cable_in(repair.laid.segments)
  }

  // Positions outside the repair don't move, on the chart or along the cable from their own shore.
  claim if succeeds {
    keeps_first(list, result.revised, cable_left(list, repair.cut, :first))
  }

  claim if succeeds {
    keeps_last(list, result.revised, cable_left(list, repair.cut, :last))
  }

  // Every joint goes in, and none was there before. So a repair can't be applied to its own result.
  claim if succeeds {
    every joint in repair.laid.positions {
      result.revised.positions.has(joint)
        and every position in list.positions { position.key() != joint.key() }
    }
  }

  (cut, laid, length) = (repair.cut, repair.laid, list.cable_length())
  if cut.end > length { fail Refusal.past_the_shore }
  if name_in_use(list, laid) is some(name) { fail Refusal.name_in_use(name) }

  match cut.shore {
    :first => replace_stretch(list, cut.start, cut.end, laid)
    :last => replace_stretch(list, length - cut.end, length - cut.start, laid.reversed())
  }
}

// A repair can't even reuse the name of a position that it removes. That's what stops the same
// repair from being applied to the list that it produced.
fn name_in_use(list: Route, laid: Route) -> Text? {
  claim (result is none) == has_new_names(laid, list)

  used = Set.of(list.positions.map(position => position.key()))
  laid.positions.first_where(position => used.has(position.key()))?.name
}

// Here `start`, `end` and the order of `laid` all go from the first shore.
fn replace_stretch(list: Route, start: Int, end: Int, laid: Route) -> Spliced {
  proved require 0 <= start <= end <= cable_in(list.segments) and has_new_names(laid, list)
  claim if succeeds {
    cable_in(result.revised.segments)
      == cable_in(list.segments) - (end - start) + cable_in(laid.segments)
  }

  claim if succeeds { keeps_first(list, result.revised, start) }
  claim if succeeds {
    keeps_last(list, result.revised, cable_in(list.segments) - end)
  }

  claim if succeeds {
    every joint in laid.positions { result.revised.positions.has(joint) }
  }

  (near, far) = (list.earliest_spot(start), list.latest_spot(end))
  (near_segment, far_segment) = (list.segments[near.segment], list.segments[far.segment])
  near_stub = stub(list.positions[near.segment], laid.shore(:first), near.offset, near_segment)
  far_stub = stub(
    list.positions[far.segment + 1],
    laid.shore(:last),
    far_segment.cable - far.offset,
    far_segment,
  )

  proof earth.same_both_ways(list.positions[far.segment + 1].place, laid.shore(:last).place)
  proof names_stay_unique(list, laid, near.segment, far.segment)
  proof stays_charted(list, laid, near.segment, far.segment, near_stub, far_stub)
  revised = Route(
    list.positions[..near.segment + 1] + laid.positions + list.positions[far.segment + 1..],
    list.segments[..near.segment]
      + [near_stub]
      + laid.segments
      + [far_stub]
      + list.segments[far.segment + 1..],
  )

  proof same_tail(list, revised, far.segment + 1, cable_in(list.segments) - end)
  Spliced { revised, removed: copy list.positions[near.segment + 1..far.segment + 1] }
}

// Returns what's left of a segment that was cut. The ship lifts the cut end and lays it down at the
// joint, so the cable keeps its length, but its route distance has to be charted again.
fn stub(kept: Position, joint: Position, cable: CableMeters, original: Segment) -> Segment {
  route.charted_segment(kept.place, joint.place, cable, original.notes)
    else fail Refusal.out_of_reach(kept, joint, cable)
}
