import ./list_file { east, read, west }
import ./route { Notes, Segment }
import ./samples { SampleSegment, file_of, list_of }

test "a list is written as it was read, with its coordinates' digits and its notes" {
  text =
    "position,\"A, west\",0.000000041,-66.00,\"a \"\"b\"\"\"\nsegment,1113,1150,DA,,x\n{east}\n"
  expect write(read(text)) == "length,1150\n{text}"
}

// Each kind of damage is done at a drawn place in the file.
type Damage = cut_short | changed_byte(u8) | extra_digit | lost_pair_of_lines

fn damaged(text: Str, damage: Damage, pick: u16) -> List<u8> {
  var bytes = copy text.bytes
  at = Int(pick) % bytes.size
  match damage {
    :cut_short => bytes.truncate(at)
    :changed_byte(byte) => bytes[at] = byte
    :extra_digit => bytes.insert(at, '0')
    :lost_pair_of_lines => {
      lines = text.lines()
      first = Int(pick) % (lines.size - 1)
      return concat([lines[..first].join("\n"), "\n", file_of(lines[first + 2..])])
    }
  }

  bytes
}

test "a written list that's damaged is never accepted with another length" (
  first: SampleSegment,
  rest: List<SampleSegment>,
  damage: Damage,
  pick: u16,
) {
  list = list_of([first] + rest)
  accepted = read(damaged(write(list), damage, pick)) catch _ { return }
  expect accepted.cable_length() == list.cable_length()
}

test "any notes survive being written" (notes: Notes) {
  plain = read("{west}\nsegment,1113,1150\n{east}\n")
  list = Route(plain.positions, [Segment { ..plain.segments[0], notes }], [])
  expect read(write(list)) == list
}
