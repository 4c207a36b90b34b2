// What a garden may be called.
import unicode

const longest = 24

// A character is what a reader sees as one, however many code points it has.
pub type Name = Text where 1 <= unicode.grapheme_count(it) <= longest

pub table Refusal | reason: Str {
  blank           | "A garden needs a name."
  too_long        | "A name can have at most 24 characters."
  taken           | "Another garden already has that name."
}

pub fn is_taken(name: Str, others: [Name]) -> Bool {
  others.any(other => unicode.name_key(other) == unicode.name_key(name))
}

// The name that a person has typed, if a garden may have it beside these others.
pub fn from_typed(typed: Str, others: [Name]) -> Name {
  spec trimmed = unicode.trim(typed)
  claim succeeds == (1 <= unicode.grapheme_count(trimmed) <= 24 and not is_taken(trimmed, others))
  claim if succeeds { result == trimmed }

  wanted = unicode.trim(typed)
  name = Name.of(wanted) else fail if wanted.is_empty() { Refusal.blank } else { Refusal.too_long }
  if is_taken(name, others) { fail Refusal.taken }
  name
}

// The source's own name if that's free, and otherwise with the lowest free number from 2.
pub fn for_copy(source: Name, others: [Name]) -> Name {
  claim not is_taken(result, others)
  claim if not is_taken(source, others) { result == source }

  var name = copy source, number = 2
  while is_taken(name, others) {
    name = numbered(source, number)
    number += 1
  }

  name
}

fn numbered(source: Name, number: Int) -> Name {
  ending = " {number}"
  "{unicode.trim(unicode.first_graphemes(source, longest - ending.size))}{ending}"
}
