// Gives one of a list's positions a new name.
import unicode
import ./position { Name, Position }
import ./route { Route }

// `index` is the position's, in both the old list and the revised one.
pub data Renamed { revised: Route, index: Size }

pub type Refusal =
  | no_position(Text)
  | old_name_removed(Text)
  | not_a_name
  | new_name_in_use(Text)
  | new_name_removed(Text)

pub fn apply(list: Route, old_name: Str, new_name: Str) -> Renamed {
  if is_removed(list, old_name) { fail Refusal.old_name_removed(old_name) }
  index = index_of(list, old_name) else fail Refusal.no_position(old_name)

  name = Name.of(Text(unicode.trim(new_name))) else fail Refusal.not_a_name
  if is_removed(list, name) { fail Refusal.new_name_removed(name) }
  if index_of(list, name) is some(other) and other != index {
    fail Refusal.new_name_in_use(list.positions[other].name)
  }

  Renamed { revised: with_name(list, index, name), index }
}

fn index_of(list: Route, name: Str) -> Int? {
  key = unicode.name_key(name)
  list.positions.find_where(position => position.key() == key)
}

fn is_removed(list: Route, name: Str) -> Bool {
  key = unicode.name_key(name)
  list.removed.any(removed => unicode.name_key(removed) == key)
}

fn with_name(list: Route, index: Size, name: Name) -> Route {
  original = list.positions[index]
  var positions = list.positions, removed = list.removed
  positions[index] = original.with_name(name)

  // Only its names stop a repair from going in again, so one that's given up has to be remembered.
  // A shore never came from a repair.
  if 0 < index < list.segments.size and original.key() != unicode.name_key(name) {
    removed.push(original.bare_name())
  }

  Route(positions, list.segments, removed)
}
