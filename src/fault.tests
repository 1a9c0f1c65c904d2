import ./list_file
import ./samples { SampleSegment, list_of }

// The second segment has twice as much cable as route.
const slack_list = """
  position,A,0,0
  segment,1113,1120
  position,B,0,0.01
  segment,1113,2226
  position,C,0,0.02

  """

fn place_of(shore: Shore, distance: Int) -> Text? {
  locate(list_file.read(slack_list), shore, distance).map(estimate => "{estimate.place}")
}

test "a fault is located by cable length, and not by route distance" {
  expect place_of(:first, 2233) == "0.000000, 0.015000"
  expect place_of(:last, 1113) == "0.000000, 0.015000"
  expect place_of(:last, 2786) == "0.000000, 0.005000"
}

test "a fault at a position is exactly there" {
  expect place_of(:first, 0) == "0.000000, 0.000000"
  expect place_of(:first, 1120) == "0.000000, 0.010000"
  expect place_of(:first, 3346) == "0.000000, 0.020000"
  expect place_of(:last, 0) == "0.000000, 0.020000"
}

test "a distance off the cable has no position" {
  expect place_of(each(Shore.all), each(-1, 3347, Int.max_value(), Int.min_value())) is none
}

test "matches a walk along the cable, a meter at a time" (
  first: SampleSegment,
  rest: List<SampleSegment>,
  pick: u16,
) {
  segments = [first] + rest
  list = list_of(segments)

  // This is how far east each meter mark lies, in thousandths of a degree.
  var marks: List<F64> = [0.0], steps = 0
  for segment in segments {
    for meter in 1..=segment.cable() {
      marks.push(F64(steps) + F64(segment.steps * meter) / F64(segment.cable()))
    }

    steps += segment.steps
  }

  distance = Int(pick) % marks.size
  for shore in Shore.all {
    east = if shore is :first { marks[distance] } else { marks.reversed()[distance] }
    estimate = locate(list, shore, distance) else panic("it's on the cable")
    expect estimate.place.latitude == 0
    expect (F64(estimate.place.longitude) * 1000.0 - east).abs() < 0.00051

    charted = 111.0 * if shore is :first { east } else { F64(steps) - east }
    expect (F64(route_distance_to(list, shore, estimate.spot)) - charted).abs() < 0.51
  }
}
