// Lists for tests. They run east along the equator, where a thousandth of a degree is 111 m.
import ./earth { Degrees }
import ./list_file
import ./route { Route }

pub type Few = Int where 0 <= it <= 3

// The sizes are small, so that ties and segments with no length are common.
pub data Stretch { steps: Few, slack: Few }

pub fn Stretch.cable(self) -> Int { 112 * @steps + 7 * @slack }

// The positions are named P0, P1 and so on, and the segments' notes are S0, S1 and so on.
pub fn list_of(stretches: [Stretch]) -> Route {
  var text = "position,P0,0,0\n", steps = 0
  for index, stretch in stretches {
    steps += stretch.steps
    text.add("segment,{111 * stretch.steps},{stretch.cable()},S{index}\n")
    text.add("position,P{index + 1},0,{Degrees.units(1000 * steps)}\n")
  }

  list_file.read(text)
}
