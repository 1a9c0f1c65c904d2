part of splice

// Lemmas for the splice's claims.

// A list that still ends with everything from position `kept` on keeps all that's within `reach`.
proof fn same_tail(list: Route, revised: Route, kept: Int, reach: Int) {
  spec shifted = kept + revised.positions.size - list.positions.size

  require 1 <= kept <= list.segments.size and shifted >= 0
  require revised.positions[shifted..] == list.positions[kept..]
  require revised.segments[shifted..] == list.segments[kept..]
  require cable_in(list.segments[kept - 1..]) >= reach

  claim keeps_last(list, revised, reach)
}

proof fn names_stay_unique(list: Route, laid: Route, near: Int, far: Int) {
  require 0 <= near <= far < list.segments.size and has_new_names(laid, list)
  claim route.has_unique_names(
    list.positions[..near + 1] + laid.positions + list.positions[far + 1..]
  )
}

proof fn removed_stay_unique(list: Route, laid: Route, near: Int, far: Int, removed: [Name]) {
  require 0 <= near <= far < list.segments.size and has_new_names(laid, list)
  require route.are_unused(list.removed, laid.positions)
  require adds_names(removed, list.removed, list.positions[near + 1..far + 1])
  claim route.are_distinct(removed)
  claim route.are_unused(
    removed,
    list.positions[..near + 1] + laid.positions + list.positions[far + 1..],
  )

  spec earlier = list.removed.size
  prove every i in earlier..removed.size {
    key_of(removed[i]) == list.positions[near + 1 + i - earlier].key()
  }
}

proof fn stays_charted(
  list: Route,
  laid: Route,
  near: Int,
  far: Int,
  first: Segment,
  last: Segment,
) {
  require 0 <= near <= far < list.segments.size
  require route.spans(first, list.positions[near].place, laid.positions[0].place)
  require route.spans(last, laid.positions[laid.segments.size].place, list.positions[far + 1].place)
  claim route.is_charted(
    list.positions[..near + 1] + laid.positions + list.positions[far + 1..],
    list.segments[..near] + [first] + laid.segments + [last] + list.segments[far + 1..],
  )
}

proof fn repair_is_in_place(list: Route, repair: Repair, spliced: Spliced, near: Int, far: Int) {
  spec joint = near + 1 + if repair.cut.shore is :first { 0 } else { repair.laid.segments.size }

  require is_spliced(list, repair, spliced, near, far)

  claim has_repair_at(spliced.revised, repair, joint)

  spec segments = spliced.revised.segments
  spec far_stub = near + 1 + repair.laid.segments.size
  prove cable_in(segments[far_stub..])
    == segments[far_stub].cable + cable_in(segments[far_stub + 1..])
  prove cable_in(list.segments)
    == cable_in(list.segments[..far + 1]) + cable_in(list.segments[far + 1..])
}

proof fn cut_is_gone(list: Route, repair: Repair, spliced: Spliced, near: Int, far: Int) {
  require is_spliced(list, repair, spliced, near, far) and has_new_names(repair.laid, list)
  claim removes_cut(list, repair.cut, spliced)

  spec start = cable_left(list, repair.cut, :first)
  spec end = cable_in(list.segments) - cable_left(list, repair.cut, :last)
  prove every index in 1..list.segments.size {
    (start <= cable_in(list.segments[..index]) <= end) == (near < index <= far)
  }

  prove every index in 1..list.segments.size {
    spliced.removed.has(list.positions[index]) == (near < index <= far)
  }
}

proof fn cut_is_in_one_place(list: Route, start: Int, end: Int, laid: Route, near: Int, far: Int) {
  require is_cut_in(list, start, end, near, far)
  claim is_in_reach(list, start, end, laid) == reaches_joints(list, start, end, laid, near, far)

  prove every other_near in 0..list.segments.size {
    every other_far in 0..list.segments.size {
      if is_cut_in(list, start, end, other_near, other_far) {
        other_near == near and other_far == far
      }
    }
  }
}

proof fn name_is_kept(
  list: Route,
  repair: Repair,
  spliced: Spliced,
  near: Int,
  far: Int,
  named: Position,
) {
  require is_spliced(list, repair, spliced, near, far) and knows_name(list, named)
  require adds_names(spliced.revised.removed, list.removed, spliced.removed)
  claim knows_name(spliced.revised, named)
}
