// The kinds of text that people enter.

pub type Name = Text
  where not it.is_blank() and it.char_count() <= 80, "Enter a name of up to 80 characters."

pub type Remark = Text
  where not it.is_blank() and it.char_count() <= 2_000,
    "Write something, in up to 2,000 characters."

// A name, to go in a sentence that has figures. Without these marks, a name that runs from right to
// left would pull the figures out of place, or even reverse their digits.
pub fn isolated(name: Str) -> Text {
  if name.is_ascii() { return name }
  var inside = ""
  for character in name.chars {
    if not character.is_unsafe_to_print() { inside.push_char(character) }
  }

  "\u{2068}{inside}\u{2069}"
}
