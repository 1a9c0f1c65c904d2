import ./list_file
import ./list_writer
import ./repair_file
import ./splice

const cable = """
  length,2350
  removed,J4
  Position, West ,0.0, 0.00,beach manhole
  segment,1113,1200,"armor, double"
  position,\u{a0}Ré1,0.00000004,0.0100,"initial joint
  laid 2019",,
  segment,1113,1150
  position,East,0.0,0.02

  """

fn after_rename(old_name: Str, new_name: Str) -> Text {
  list_writer.write(apply(list_file.read(cable), old_name, new_name).revised)
}

test "only the name's cell changes, and the old name is remembered after the others" {
  expect after_rename(each("Ré1", " RÉ1\t", "re\u{301}1"), "Joint 7")
    == cable.replace("\u{a0}Ré1", "Joint 7").replace("J4\n", "J4\nremoved,Ré1\n")
}

test "a shore's old name isn't remembered, so it can be used again" {
  expect after_rename("west", "Bay") == cable.replace(" West ", "Bay")
  expect after_rename("east", "Bay") == cable.replace("East", "Bay")
  expect list_writer.write(
    apply(list_file.read(after_rename("east", "Bay")), "Bay", "East").revised
  ) == cable
}

test "a name may change only in case, or not at all, and then nothing is remembered" {
  name = each("Ré1", "RÉ1", "Re\u{301}1")
  expect after_rename("ré1", name) == cable.replace("\u{a0}Ré1", name)
}

test "a new name is trimmed, and is otherwise as it was typed" {
  expect after_rename("East", each(" a  B ", "\u{a0}a  B\u{3000}", "\ta  B\r\n"))
    == cable.replace("East", "a  B")
  expect after_rename("East", `"Bay", 2`) == cable.replace("East", `"""Bay"", 2"`)
  expect after_rename("East", "=1+1") == cable.replace("East", "=1+1")
}

test "the old name has to be a position's" {
  name = each("", "Wes", "Re1")
  expect after_rename(name, each("Bay", "")) fails :no_position(_)
  expect after_rename("j4", each("Bay", "J4")) fails :old_name_removed("j4")
}

test "a new name can't be blank, or have a control character" {
  name = each("", " ", "\u{a0}", "\u{200b}", "a\nb", "a\tb", "\u{1b}a", "a\u{85}b", "a\u{202e}")
  expect after_rename("East", name) fails :not_a_name
}

test "a new name can't be another position's, or a removed one" {
  expect after_rename(each("West", "Ré1"), " EAST ") fails :new_name_in_use("East")
  expect after_rename("East", "west") fails :new_name_in_use("West")
  expect after_rename("East", "re\u{301}1") fails :new_name_in_use("\u{a0}Ré1")
  expect after_rename(each("West", "Ré1"), "j4\u{a0}") fails :new_name_removed("j4")
}

test "any new name is refused, or reads back and finds its position" (name: Text) {
  old_name = each("West", "Ré1", "East")
  list = list_file.read(cable)
  renamed = apply(list, old_name, name) catch reason {
    typed = unicode.trim(name)
    expect typed.is_blank()
      or typed.chars.any(char => char.is_unsafe_to_print())
      or reason is :new_name_in_use(_) | :new_name_removed(_)
    return
  }

  revised = list_file.read(list_writer.write(renamed.revised))
  expect revised == renamed.revised and revised.positions[renamed.index].name == unicode.trim(name)
  expect apply(revised, name, name) == renamed
}

// There's enough slack for the old cable to reach the joints a second time.
test "a repair is still refused once all of its positions have been renamed" {
  list = list_file.read("position,A,0,0\nsegment,,2000\nposition,B,0,0.01\n")
  repair =
    repair_file.read("cut,A,900,1000\nposition,X,0,0.005\nsegment,,300\nposition,Y,0,0.005\n", list)
  var revised = splice.apply(list, repair).revised
  for name in ["X", "Y"] { revised = apply(revised, name, "Joint {name}").revised }
  expect splice.apply(revised, repair) fails :name_removed("X")
}
