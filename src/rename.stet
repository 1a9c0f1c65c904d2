// Gives one of a list's positions a new name.
part proofs/rename

import unicode
import ./names { Name, key_of }
import ./position { Position }
import ./route { Route }

// `index` is the position's, in both the old list and the revised one.
pub data Renamed { revised: Route, index: Size }

pub type Refusal =
  | no_position(Text)
  | old_name_removed(Text)
  | not_a_name
  | new_name_in_use(Text)
  | new_name_removed(Text)

spec fn is_named(named: Position, name: Str) -> Bool { named.key() == key_of(name) }

spec fn was_removed(list: Route, name: Str) -> Bool {
  any removed in list.removed { key_of(removed) == key_of(name) }
}

// The position at `index` has the name, and is otherwise as it was, down to the cells that are
// written. So are the other positions, and every segment. The old name joins the removed ones,
// unless it's a shore's or it matches the new one.
spec fn is_renamed(list: Route, revised: Route, index: Size, name: Str) -> Bool {
  require index < list.positions.size

  before = list.positions[index]
  revised.segments == list.segments
    and (every i, other in list.positions { i == index or revised.positions[i] == other })
    and revised.positions[index].name == name
    and is_named(revised.positions[index], name)
    and revised.positions[index].place == before.place
    and revised.positions[index].cells == before.cells[..1] + [Text(name)] + before.cells[2..]
    and if index == 0 or index == list.segments.size or is_named(before, name) {
      revised.removed == list.removed
    } else {
      revised.removed.size == list.removed.size + 1
        and revised.removed[..list.removed.size] == list.removed
        and revised.removed[list.removed.size] == unicode.trim(before.name)
    }
}

pub fn apply(list: Route, old_name: Str, new_name: Str) -> Renamed {
  // It's accepted if and only if a position has the old name, and the new one is a name that's
  // neither removed nor another position's. A refusal gives the first of those that's false.
  claim {
    name = unicode.trim(new_name)
    if was_removed(list, old_name) {
      fails :old_name_removed(_)
    } else if not (any named in list.positions { is_named(named, old_name) }) {
      fails :no_position(_)
    } else if Name.of(Text(name)) is none {
      fails :not_a_name
    } else if was_removed(list, name) {
      fails :new_name_removed(_)
    } else if any other in list.positions {
      is_named(other, name) and not is_named(other, old_name)
    } {
      fails :new_name_in_use(_)
    } else {
      succeeds
    }
  }

  claim if succeeds {
    is_named(list.positions[result.index], old_name)
      and is_renamed(list, result.revised, result.index, unicode.trim(new_name))
  }

  removed = list.removed_keys()
  if removed.has(key_of(old_name)) { fail Refusal.old_name_removed(old_name) }
  index = index_of(list, old_name) else fail Refusal.no_position(old_name)

  name = Name.of(Text(unicode.trim(new_name))) else fail Refusal.not_a_name
  if removed.has(key_of(name)) { fail Refusal.new_name_removed(name) }
  if index_of(list, name) is some(other) and other != index {
    fail Refusal.new_name_in_use(list.positions[other].name)
  }

  Renamed { revised: with_name(list, index, name), index }
}

fn index_of(list: Route, name: Str) -> Int? {
  key = key_of(name)
  list.positions.find_where(position => position.key() == key)
}

fn with_name(list: Route, index: Size, name: Name) -> Route {
  proved require index < list.positions.size and not was_removed(list, name)
  proved require every i, other in list.positions { i == index or not is_named(other, name) }
  claim is_renamed(list, result, index, name)

  original = list.positions[index]
  var positions = copy list.positions, removed = copy list.removed
  positions[index] = original.with_name(name)

  // Only its names stop a repair from going in again, so one that's given up has to be remembered.
  // A shore never came from a repair.
  if 0 < index < list.segments.size and original.key() != key_of(name) {
    removed.push(names.trimmed(original.name))
  }

  // These are why the revised list passes `check`.
  prove route.has_unique_names(positions)
  prove route.are_distinct(removed)
  prove route.are_unused(removed, positions)  // No position has a removed name.
  Route(positions, copy list.segments, removed)
}
