// What a position may be called, when two names are the same, and the messages about names.
//
// A name is plain text as it was typed, which is how messages show it. It's compared only by its
// `Key`, and it's trimmed to a `Name` when it's given by a rename or kept as a removed one.
import unicode

pub fn is_valid(name: Str) -> Bool {
  not name.is_blank()
    and not name.chars.any(char => char.is_unsafe_to_print() or char is '\n' | '\t')
}

// A valid name with no spaces of any kind around it.
pub type Name = Text where is_valid(it) and unicode.trim(it) == it and it.trim() == it

pub fn trimmed(name: Str) -> Name {
  proved require is_valid(name)
  claim result == unicode.trim(name) and key_of(result) == key_of(name)

  Name(unicode.trim(name))
}

// Two names are the same if they have the same key.
pub type Key = Text

// `name_key` ignores the spaces too, but proofs can't see that, and need to know that a name keeps
// its key once it's trimmed.
pub fn key_of(name: Str) -> Key { unicode.name_key(unicode.trim(name)) }

pub const invalid = "a position needs a name, with no control characters"

pub fn repeated(name: Str, line: Int) -> Text { "the name {name} is already used on line {line}" }

pub fn unknown(name: Str) -> Text { "the list has no position named \"{name}\"" }

pub fn in_use(name: Str) -> Text { "the list already has a position named {name}" }

// A list doesn't say why it has a removed name.
pub fn removed_or_renamed(name: Str) -> Text {
  "a position named {name} was removed from the list, or renamed"
}

pub fn not_a_shore(name: Str, shores: (Str, Str)) -> Text {
  "\"{name}\" isn't a shore of this cable, which runs from {shores.0} to {shores.1}"
}
