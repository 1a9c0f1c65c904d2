// Follows a cable that bends through a series of repairs, beside a plain model of it. The joints
// are laid off the old line, and a later repair may cut into an earlier one. Positions are renamed
// in between. Each list is written and read back, as it is between two runs of the tool.
import ./earth { Degrees, Latitude, Longitude, Place }
import ./fault
import ./list_file
import ./list_writer
import ./rename
import ./repair_file
import ./route { Route, Shore }
import ./samples { Few }
import ./splice

table Sea   | latitude: Latitude | longitude: Longitude {
  caribbean | 18.3               | -64.9
  date_line | -17                | 179.998
  arctic    | 78                 | 15
  origin    | 0                  | 0
}

type Steps = Int where -3 <= it <= 3
data Offset { north: Steps, east: Steps }
data Leg { offset: Offset, slack: Few }
type Legs = List<Leg> where it.size <= 3

// An end of a cut is at any meter, or within a meter of a position.
type Nudge = Int where -1 <= it <= 1
type CutEnd = anywhere(u16) | by_position(u8, Nudge)

// A joint is laid at an offset from where its end of the cut was.
data Joint { end: CutEnd, offset: Offset }

// A new name is one that's never been used, or the capitals of a position's or a removed one.
type NewName = unused | own | position(u8) | removed(u8)
data Renaming { position: u8, to: NewName }
type Renamings = List<Renaming> where it.size <= 3

// The renamings come before the repair.
data Job { renamings: Renamings, shore: Shore, joints: (Joint, Joint), bight: Legs, slack: Few }
type Jobs = List<Job> where it.size <= 6

// The model has a row for each position, with the length of cable to it from the start.
data Mark { name: Text, place: Place, meters: Int }

// Span i runs from mark i to mark i + 1. Its cable length is the difference between their meters.
data Span { route: Int, note: Text }
data Model { marks: List<Mark>, spans: List<Span> }

fn moved(from: Place, offset: Offset, millionths: Int) -> Place {
  var longitude: Degrees = from.longitude + Degrees.units(offset.east * millionths)
  if longitude > 180 { longitude -= 360 }
  if longitude < -180 { longitude += 360 }
  Place {
    latitude: Latitude(from.latitude + Degrees.units(offset.north * millionths)),
    longitude: Longitude(longitude),
  }
}

fn Model.starting_at(name: Str, place: Place) -> Model {
  Model { marks: [Mark { name, place, meters: 0 }], spans: [] }
}

fn Model.end(self) -> read Mark { @marks[@spans.size] }

fn Model.lay_to(edit self, name: Str, place: Place, slack: Few) {
  distance = earth.distance(@end().place, place)
  @marks.push(Mark { name, place, meters: @end().meters + distance + 60 * slack })
  @spans.push(Span { route: distance, note: "to {name}" })
}

fn Model.lay(edit self, prefix: Str, legs: [Leg]) {
  for index, leg in legs {
    @lay_to("{prefix}{index}", moved(@end().place, leg.offset, 3000), leg.slack)
  }
}

// Turns the model round if that's needed for it to start at this shore. Twice is the same as never.
fn Model.seen_from(self, shore: Shore) -> Model {
  if shore is :first { return self }
  Model {
    marks: @marks.reversed().map(mark => Mark { ..mark, meters: @end().meters - mark.meters }),
    spans: @spans.reversed(),
  }
}

fn Model.csv(self, removed: [Text] = []) -> Text {
  var text = "length,{@end().meters}\n"
  for name in removed { text.add("removed,{name}\n") }
  for index, mark in @marks {
    text.add("position,{mark.name},{mark.place}\n")
    if @spans.get(index) is some(span) {
      text.add("segment,{span.route},{@marks[index + 1].meters - mark.meters},{span.note}\n")
    }
  }

  text
}

fn Model.meters_to(self, end: CutEnd) -> Int {
  match end {
    :anywhere(pick) => Int(pick) * 97 % (@end().meters + 1)
    :by_position(pick, nudge) =>
      (@marks[Int(pick) % @marks.size].meters + nudge).clamp(0, @end().meters)
  }
}

// Returns the route distance of a piece of old cable, or none if it can't reach.
fn stub_route(from: Place, to: Place, cable: Int) -> Int? {
  apart = earth.distance(from, to)
  if 100 * (apart - cable - 20) <= apart { min(apart, cable) } else { none }
}

fn Model.repaired(self, start: Int, end: Int, laid: Model) -> Model? {
  growth = laid.end().meters - (end - start)
  inland = @marks[1..@spans.size]
  near = @marks[..1] + inland.filter(mark => mark.meters < start)
  far = inland.filter(mark => mark.meters > end) + @marks[@spans.size..]
  (last_near, first_far) = (near[near.size - 1], far[0])
  near_stub = Span {
    route: try stub_route(last_near.place, laid.marks[0].place, start - last_near.meters),
    note: @spans[near.size - 1].note,
  }

  far_stub = Span {
    route: try stub_route(laid.end().place, first_far.place, first_far.meters - end),
    note: @spans[@spans.size - far.size].note,
  }

  Model {
    marks: near
      + laid.marks.map(mark => Mark { ..mark, meters: start + mark.meters })
      + far.map(mark => Mark { ..mark, meters: mark.meters + growth }),
    spans: @spans[..near.size - 1]
      + [near_stub]
      + laid.spans
      + [far_stub]
      + @spans.last_items(far.size - 1),
  }
}

// Returns the place's direction from the earth's center, as a vector of length 1.
fn direction_of(place: Place) -> List<F64> {
  (north, east) = (F64(place.latitude).to_radians(), F64(place.longitude).to_radians())
  [north.cos() * east.cos(), north.cos() * east.sin(), north.sin()]
}

// A fault is straight above the point that's as far along the chord between its segment's ends as
// the fault is along that segment's cable. Rounding to six places moves it by up to 8 cm.
fn expect_faults_on(list: Route, model: Model) {
  for index in 0..model.spans.size {
    (from, to) = (model.marks[index], model.marks[index + 1])
    cable = to.meters - from.meters
    if cable == 0 { continue }
    for offset in [1, cable.ceil_div(3), cable] {
      meters = from.meters + offset
      found = fault.locate(list, :first, meters) else panic("it's on the cable")
      expect fault.locate(list, :last, model.end().meters - meters) == found

      route = model.spans[index].route
      from_first =
        model.spans[..index].sum(span => span.route) + (2 * route * offset + cable) / (2 * cable)
      expect fault.route_distance_to(list, :first, found.spot) == from_first
      expect fault.route_distance_to(list, :last, found.spot)
        == model.spans.sum(span => span.route) - from_first

      (start, end) = (direction_of(from.place), direction_of(to.place))
      chord = List.filled_by(3, i => start[i] + (end[i] - start[i]) * F64(offset) / F64(cable))
      size = chord[0].hypot(chord[1]).hypot(chord[2])
      for i, actual in direction_of(found.place) {
        expect (actual - chord[i] / size).abs() * 6_371_000.0 < 0.1
      }
    }
  }
}

fn has_name(names: [Text], name: Str) -> Bool {
  names.any(other => other.lower_ascii() == name.lower_ascii())
}

// Renames a position in both the list and the model. Returns the list, as it was if that's refused.
fn follow_renaming(
  list: Route,
  edit model: Model,
  edit removed: List<Text>,
  renaming: Renaming,
  unused: Text,
) -> Route {
  names = model.marks.map(mark => mark.name)
  index = Int(renaming.position) % names.size
  name = match renaming.to {
    :unused => unused
    :own => names[index].upper_ascii()
    :position(pick) => names[Int(pick) % names.size].upper_ascii()
    :removed(_) if removed.is_empty() => unused
    :removed(pick) => removed[Int(pick) % removed.size].upper_ascii()
  }

  if has_name(removed, name) {
    expect rename.apply(list, names[index], name) fails :new_name_removed(_)
    return list
  }

  if has_name(names[..index] + names[index + 1..], name) {
    expect rename.apply(list, names[index], name) fails :new_name_in_use(_)
    return list
  }

  model.marks[index].name = name
  if has_name(names[1..names.size - 1], names[index]) and not has_name(names, name) {
    removed.push(names[index])
  }

  written = list_writer.write(rename.apply(list, names[index].lower_ascii(), name).revised)
  expect written == model.csv(removed)
  revised = list_file.read(written)
  expect_faults_on(revised, model)
  revised
}

// Returns how many of the repairs removed a position of an earlier one.
fn follow(sea: Sea, legs: [Leg], jobs: [Job]) -> Int {
  var model = Model.starting_at("Beach", Place { latitude: sea.latitude, longitude: sea.longitude })
  model.lay("P", legs)
  var list = list_file.read(model.csv()), applied = List<splice.Repair>(), overlaps = 0
  var removed = List<Text>()
  expect_faults_on(list, model)

  for number, job in jobs {
    for count, renaming in job.renamings {
      list = follow_renaming(list, edit model, edit removed, renaming, "Joint {number}.{count}")
    }

    seen = model.seen_from(job.shore)
    joints = [job.joints.0, job.joints.1].sorted_by(joint => seen.meters_to(joint.end))
    (start, end) = (seen.meters_to(joints[0].end), seen.meters_to(joints[1].end))
    places = joints.map(joint => {
      cut = fault.locate(list, job.shore, seen.meters_to(joint.end)) else panic("it's on the cable")
      moved(cut.place, joint.offset, 100)
    })

    var laid = Model.starting_at("R{number} initial", places[0])
    laid.lay("R{number} bight ", job.bight)
    laid.lay_to("R{number} final", places[1], job.slack)
    repair = repair_file.read("cut,{seen.marks[0].name},{start},{end}\n{laid.csv()}", list)

    expected = seen.repaired(start, end, laid) else {
      expect splice.apply(list, repair) fails :out_of_reach(_, _, _)
      continue
    }

    spliced = splice.apply(list, repair)
    lost = model.marks.filter(mark => not expected.marks.any(kept => kept.name == mark.name))
    expect spliced.removed.map(position => position.name) == lost.map(mark => mark.name)
    if lost.any(mark => mark.name.starts_with("R")) { overlaps += 1 }

    model = expected.seen_from(job.shore)
    for mark in lost { removed.push(mark.name) }
    written = list_writer.write(spliced.revised)
    expect written == model.csv(removed)
    list = list_file.read(written)
    expect list == spliced.revised
    expect_faults_on(list, model)

    applied.push(repair)
    for earlier in applied {
      if earlier.laid.positions.any(joint => has_name(removed, joint.name)) {
        expect splice.apply(list, earlier) fails :name_removed(_)
      } else if earlier.cut.end > model.end().meters {
        expect splice.apply(list, earlier) fails :past_the_shore
      } else {
        expect splice.apply(list, earlier) fails :name_in_use(_)
      }
    }
  }

  overlaps
}

test "a cable that bends matches the model after each repair and rename" (
  sea: Sea,
  first: Leg,
  rest: Legs,
  jobs: Jobs,
) {
  _ = follow(sea, [first] + rest, jobs)
}

// A drawn job may be refused, so this makes sure of a long history in every sea.
test "repairs from both shores cut into each other" {
  legs = [(3, 1), (-2, 3), (0, 3)].map(((north, east)) => Leg {
    offset: Offset { north, east },
    slack: 3,
  })

  jobs = List.filled_by(6, number => Job {
    renamings: [],
    shore: if number % 2 == 0 { :first } else { :last },
    joints: (
      Joint { end: :anywhere(u16(1 + number % 3)), offset: Offset { north: 1, east: -1 } },
      Joint { end: :by_position(2, 1), offset: Offset { north: -1, east: 0 } },
    ),
    bight: legs.first_items(number % 3).map(leg => leg),
    slack: 3,
  })

  // Each repair after the first removes an earlier joint.
  expect follow(each(Sea.all), legs, jobs) == 5
}
