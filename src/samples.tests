// The lists and the helpers that several files of tests share.
import ./earth { Degrees }
import ./list_file
import ./records { Invalid }
import ./route { Route }

pub fn file_of(lines: [Str]) -> Text { lines.map(line => "{line}\n").join("") }

// Returns each mistake that the reader finds as "LINE: MESSAGE", with 0 for the file as a whole.
pub fn problems_in<T>(text: Str, reader: fn(Str) -> T fails Invalid) -> List<Text> {
  _ = reader(text) catch e {
    return e.problems.map(problem => "{problem.line else 0}: {problem.message}")
  }

  []
}

// The second segment has twice as much cable as route.
pub const slack_in_east = """
  position,West,0.0,0.00,beach
  segment,1113,1120,armor
  position,Mid,0.0,0.01,factory joint
  segment,1113,2226,lightweight
  position,East,0.0,0.02,beach

  """

// There's a segment of 0 m between BJ and TJ.
pub const pigtail = """
  position,West,18.0000,-65.0000
  segment,4981,5000
  position,BJ,18.0450,-65.0000,"beach joint
  relaid 2019"
  segment,0,0,pigtail
  position,TJ,18.0450,-65.0000
  segment,1107,1151, DA ,,buried
  position,East,18.0550,-65.0000,,manhole
  """

pub type Few = Int where 0 <= it <= 3

// The sizes are small, so that ties and segments with no length are common.
pub data SampleSegment { steps: Few, slack: Few }

pub fn SampleSegment.cable(self) -> Int { 112 * @steps + 7 * @slack }

// The list runs east along the equator, where a step is a thousandth of a degree, or 111 m. The
// positions are named P0, P1 and so on, and the segments' notes are S0, S1 and so on.
pub fn list_of(segments: [SampleSegment]) -> Route {
  var text = "position,P0,0,0\n", steps = 0
  for index, segment in segments {
    steps += segment.steps
    text.add("segment,{111 * segment.steps},{segment.cable()},S{index}\n")
    text.add("position,P{index + 1},0,{Degrees.units(1000 * steps)}\n")
  }

  list_file.read(text)
}
