// What a reader sees of a name.
pub type Glyph = l | e_acute | one | latin_x | cyrillic_x | gap

table spellings(glyph: Glyph) -> List<Text> {
  :l          => ["l", "L"]
  :e_acute    => ["\u{e9}", "\u{c9}", "e\u{301}", "E\u{200b}\u{301}"]
  :one        => ["1"]
  :latin_x    => ["x", "X"]
  :cyrillic_x => ["\u{445}", "\u{425}"]
  :gap        => [" ", "  ", "\t", "\n", "\u{a0}", "\u{2009}", "\u{202f} ", "\u{3000}", "\u{2800}"]
}

const unseen: List<Text> = [
  "", "\u{200b}", "\u{200d}", "\u{2060}", "\u{feff}", "\u{ad}", "\u{200f}", "\u{202e}", "\u{fe0f}",
  "\u{e0041}", "\u{1}", "\u{7f}", "\u{fffc}",
]

// Each glyph comes with which way it's spelled, and what's hidden after it.
fn typed(glyphs: [(Glyph, u8, u8)]) -> Text {
  glyphs
    .map(((glyph, way, hidden)) => {
      ways = spellings(glyph)
      "{ways[Int(way) % ways.size]}{unseen[Int(hidden) % unseen.size]}"
    })
    .join("")
}

fn words_in(glyphs: [(Glyph, u8, u8)]) -> List<List<Glyph>> {
  var words: List<List<Glyph>> = [[]]
  for (glyph, _, _) in glyphs {
    if glyph is :gap { words.push([]) } else { words[words.size - 1].push(glyph) }
  }

  words.filter(word => not word.is_empty())
}

test "two names count as the same just when a reader sees the same words" (
  one: List<(Glyph, u8, u8)>,
  at: u8,
  added: Glyph?,
) {
  var other = one.map(((glyph, way, hidden)) => (glyph, hidden, way))
  if added is some(glyph) { other.insert(Int(at) % (other.size + 1), (glyph, at, at)) }
  expect (as_read(typed(one)) == as_read(typed(other))) == (words_in(one) == words_in(other))
}

expect as_read("LX 1") != as_read("L\u{425} 1") and as_read("R\u{e9}") != as_read("Re")

expect isolated("\u{202e}R\u{e9}\t1") == "\u{2068}R\u{e9} 1\u{2069}"
