part of rename

// What's proved about a list once it's been renamed. Nothing here is ever run.
import ../fault
import ../route { Shore }
import ../splice { Repair }

// Renaming moves nothing: the totals are the same, and every fault is located where it was.
pub proof fn moves_nothing(list: Route, old_name: Str, new_name: Str, shore: Shore, distance: Int) {
  claim if apply(list, old_name, new_name) returns renamed {
    renamed.revised.cable_length() == list.cable_length()
      and renamed.revised.route_distance() == list.route_distance()
      and fault.locate(renamed.revised, shore, distance) == fault.locate(list, shore, distance)
  }
}

// The new name, however it's typed, finds that position and no other, and isn't taken for a removed
// one. If the position is a shore, it chooses that shore.
pub proof fn is_known_by_new_name(list: Route, old_name: Str, new_name: Str, typed: Str) {
  require key_of(typed) == key_of(unicode.trim(new_name))
  claim if apply(list, old_name, new_name) returns Renamed { revised, index } {
    (every i, named in revised.positions { is_named(named, typed) == (i == index) })
      and not was_removed(revised, typed)
      and revised.shore_named(typed) == list.shore_named(old_name)
  }
}

type Revision = repair(Repair) | rename(old_name: Text, new_name: Text)

// The list has the joint's name, but not on a shore, which could give it up and forget it.
spec fn remembers(list: Route, joint: Position) -> Bool {
  splice.knows_name(list, joint)
    and list.positions[0].key() != joint.key()
    and list.positions[list.segments.size].key() != joint.key()
}

// A repair is never applied twice, whatever is renamed or repaired in between. This isn't a
// lemma, because a lemma can't have a loop that carries on after a call fails.
fn keeps_repair_out(list: Route, repair: Repair, later: [Revision]) -> Bool {
  claim succeeds and result

  var revised = splice.apply(list, repair).revised catch _ { return true }
  for revision in later {
    invariant remembers(revised, repair.laid.positions[0])

    revised = match revision {
      :repair(other) => splice.apply(revised, other).revised catch _ { continue }
      :rename(old_name, new_name) => apply(revised, old_name, new_name).revised catch _ { continue }
    }
  }

  _ = splice.apply(revised, repair) catch _ { return true }
  false
}
