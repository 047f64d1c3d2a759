// The kinds of text that people enter.
import unicode

pub type Name = Text
  where not it.is_blank() and it.char_count() <= 80, "Enter a name of up to 80 characters."

pub type Remark = Text
  where not it.is_blank() and it.char_count() <= 2_000,
    "Write something, in up to 2,000 characters."

// Two names count as the same if this is. It leaves out case, the kind and number of spaces between
// words, and characters that don't show.
pub fn as_read(name: Str) -> Text {
  var shown = ""
  for character in name.chars {
    if is_gap(character) {
      shown.push(' ')
    } else if not is_unseen(character) {
      shown.push_char(character)
    }
  }

  unicode.name_key(shown.words().list().join(" "))
}

// Braille's blank cell isn't a space to Unicode, but it's drawn as one.
fn is_gap(character: Char) -> Bool { character.is_space() or character == '\u{2800}' }

// The last few mark the place of a note or a picture, and a browser draws nothing for them.
fn is_unseen(character: Char) -> Bool {
  unicode.is_default_ignorable(character)
    or character.is_unsafe_to_print()
    or character is '\u{fff9}'..='\u{fffc}'
}

// A name, to go in a sentence that has figures. Without these marks, a name that runs from right to
// left would pull the figures out of place, or even reverse their digits.
pub fn isolated(name: Str) -> Text {
  if name.is_ascii() { return name }
  var inside = ""
  for character in name.chars {
    if not character.is_unsafe_to_print() {
      inside.push_char(character)
    } else if character.is_space() {
      inside.push(' ')
    }
  }

  "\u{2068}{inside}\u{2069}"
}
