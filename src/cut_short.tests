// Cuts a list or a repair short at every byte, to see that what's left never moves a position.
import ./earth { Place }
import ./list_file
import ./repair_file { repair_from }

// A joint is within 111 m of 18, -64.5, so the chart can't give away a longitude that lost digits.
type Millionths = Int where 0 <= it <= 999
type JointNotes = nothing | empty | depth | quoted
data Joint { west: Millionths, is_quoted: Bool, notes: JointNotes, has_cable: Bool }
type Joints = List<Joint> where 2 <= it.size <= 4

// Returns the joints as a list that states its length.
fn typed(laid: [Joint], ending: Str) -> Text {
  var text = "length,{100_000 * laid[1..].count(joint => joint.has_cable)}{ending}", west = 0
  for index, joint in laid {
    if joint.has_cable { west = joint.west }
    if index > 0 {
      text.add("segment,,{if joint.has_cable { 100_000 } else { 0 }}{ending}")
    }

    quote = if joint.is_quoted { `"` } else { "" }
    notes = match joint.notes {
      :nothing => ""
      :empty => ","
      :depth => ",450"
      :quoted => ",\"buried,{ending}\"\"deep\"\"\""
    }

    text.add("position,J{index},18,{quote}-64.500{west.zero_pad(3)}{quote}{notes}{ending}")
  }

  text
}

fn places_in(text: Str, is_repair: Bool) -> List<Place> {
  list = if is_repair { repair_from(text).laid } else { list_file.read(text) }
  list.positions.map(position => position.place)
}

test "a list or a repair that's cut short at any byte never moves a position" (
  laid: Joints,
  is_repair: Bool,
  is_crlf: Bool,
) {
  ending = if is_crlf { "\r\n" } else { "\n" }
  text = "{if is_repair { "cut,P0,1,2{ending}" } else { "" }}{typed(laid, ending)}"
  whole = places_in(text, is_repair)
  for size in 0..text.size {
    places = places_in(text[..size], is_repair) catch _ { continue }
    expect places == whole[..places.size]
  }
}
