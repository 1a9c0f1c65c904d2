// The text that the commands print for people.
import unicode
import ./earth
import ./fault { Estimate }
import ./names
import ./position { Position }
import ./reading { Stretch }
import ./rename { Renamed }
import ./route { Route, Shore }
import ./search { Conflict, Piece }
import ./splice { Refusal, Repair, Spliced }

pub fn summary(list: Route) -> Text {
  (first, last) = (list.shore(:first), list.shore(:last))
  (distance, cable) = (list.route_distance(), list.cable_length())
  """
    {first.name} to {last.name}: {list.positions.size} positions
    route distance: {distance} m
    cable length: {cable} m
    slack: {cable - distance} m{share_of_route(cable - distance, distance)}
    """
}

fn share_of_route(slack: Int, distance: Int) -> Text {
  if distance == 0 { return "" }
  " ({(100.0 * F64(slack) / F64(distance)).to_fixed(2)}%)"
}

pub fn off_the_cable(list: Route, distance: Int) -> Text {
  "{distance} m is off the cable, which is {list.cable_length()} m long"
}

pub fn estimate(list: Route, shore: Shore, distance: Int, found: Estimate) -> Text {
  spot = found.spot
  (before, after) = (list.positions[spot.segment], list.positions[spot.segment + 1])
  rest = list.segments[spot.segment].cable - spot.offset
  (near, far) = (list.shore(shore), list.shore(if shore is :first { :last } else { :first }))
  """
    estimated position: {found.place}
    between: {before.name} ({spot.offset} m of cable away) and {after.name} ({rest} m)
    cable length: {distance} m from {near.name}, {list.cable_length() - distance} m from {far.name}
    route distance: {fault.route_distance_to(list, shore, spot)} m from {near.name}
    """
}

pub fn faults(list: Route, stretches: [Stretch]) -> Text {
  List
    .filled_by(stretches.size, index => {
      "fault {index + 1} of {stretches.size}: {describe_stretch(list, stretches[index])}"
    })
    .join("\n")
}

fn describe_stretch(list: Route, stretch: Stretch) -> Text {
  (first, last, length) = (list.shore(:first), list.shore(:last), list.cable_length())
  (start, end) = (located(list, stretch.start), located(list, stretch.end))
  middle = located(list, (stretch.start + stretch.end) / 2)
  var text = """
    {extent(stretch)} of cable from {first.name}, {length - stretch.end} m to {length - stretch.start} m from {last.name}
    route distance: {fault.route_distance_to(list, :first, start.spot)} m to {fault.route_distance_to(list, :first, end.spot)} m from {first.name}
    middle: {middle.place}
    start: {start.place}
    """
  for piece in search.pieces(list, stretch) { text.add("\n{describe_piece(list, piece)}") }
  text.add("\nend: {end.place}")
  text
}

fn located(list: Route, distance: Int) -> Estimate {
  fault.locate(list, :first, distance) else panic("the stretch is on the cable")
}

fn describe_piece(list: Route, piece: Piece) -> Text {
  match piece {
    :position(index) => {
      position = list.positions[index]
      "position: {position.name} at {position.place}{in_parentheses(position.notes())}"
    }
    :cable(index, meters) => "cable: {meters} m{in_parentheses(list.segments[index].notes)}"
  }
}

fn in_parentheses(notes: [Text]) -> Text {
  shown = notes.map(note => on_one_line(unicode.trim(note))).filter(note => not note.is_blank())
  if shown.is_empty() { "" } else { " ({shown.join(", ")})" }
}

fn on_one_line(note: Str) -> Text {
  var line = ""
  for char in note.chars {
    line.push_char(if char.is_unsafe_to_print() { ' ' } else { char })
  }

  line
}

pub fn conflict(list: Route, reason: Conflict) -> Text {
  match reason {
    :disagree(earlier, later) => {
      (one, other) = if earlier.line < later.line { (earlier, later) } else { (later, earlier) }
      allowed =
        "{extent(one.stretch)} and {extent(other.stretch)} of cable from {list.shore(:first).name}"
      "the readings on lines {one.line} and {other.line} disagree: they allow {allowed}"
    }
    :passed(meters) => "the readings toward the two shores have passed each other by {meters} m. Is the list missing a repair?"
  }
}

fn extent(stretch: Stretch) -> Text { "{stretch.start} m to {stretch.end} m" }

pub fn refusal(list: Route, repair: Repair, reason: Refusal) -> Text {
  match reason {
    :past_the_shore => off_the_cable(list, repair.cut.end)
    :name_removed(name) => "{names.removed_or_renamed(name)}. Has this repair been applied?"
    :name_in_use(name) => "{names.in_use(name)}. Has this repair been applied?"
    :out_of_reach(kept, joint, cable) => {
      apart = earth.distance(kept.place, joint.place)
      "{joint.name} is {apart} m from {kept.name}, but the cut leaves {cable} m of cable between them"
    }
  }
}

pub fn changes(list: Route, repair: Repair, spliced: Spliced) -> Text {
  (removed, inserted) = (repair.cut.end - repair.cut.start, repair.laid.cable_length())
  revised = spliced.revised
  var text = """
    cable length: {list.cable_length()} m - {removed} m removed + {inserted} m inserted = {revised.cable_length()} m
    route distance: was {list.route_distance()} m, now {revised.route_distance()} m
    positions removed: {names_of(spliced.removed)}
    positions inserted: {names_of(repair.laid.positions)}
    """
  if inserted <= removed {
    text.add("\nwarning: this repair adds no cable, so check its lengths")
  }

  text
}

fn names_of(positions: [Position]) -> Text {
  if positions.is_empty() { "none" } else { positions.map(position => position.name).join(", ") }
}

pub fn rename_refusal(reason: rename.Refusal) -> Text {
  match reason {
    :no_position(name) => names.unknown(name)
    :old_name_removed(name) => names.removed_or_renamed(name)
    :not_a_name => names.invalid
    :new_name_in_use(name) => names.in_use(name)
    :new_name_removed(name) => "{names.removed_or_renamed(name)}, so that name can't be used again"
  }
}

pub fn name_change(list: Route, renamed: Renamed) -> Text {
  index = renamed.index
  "renamed: {list.positions[index].name} to {renamed.revised.positions[index].name}"
}
