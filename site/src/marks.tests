import sim
import ../../share/exhibit { Details, Name }

// The number of each of these exhibits, or 0 if it has none.
fn numbers_of(names: [Name]) -> List<Int> {
  on_floor = List.filled_by(names.size, i => Placed {
    id: "{i}",
    builder: "Ann",
    details: Details { name: names[i], noise: 0, tolerance: 0 },
    square: Square { column: i, row: 0 },
  })

  marks = Marks(on_floor)
  on_floor.map(placed => marks.of(placed.id, placed.details.name).number else 0)
}

test "only those that would look alike are numbered, oldest first" {
  expect numbers_of(["Tesla Coil", "Drum", "M10", "Thermal Camera", "M11", "Dishes", "M"])
    == [1, 0, 1, 2, 2, 0, 0]
}

test "letters that are hard to tell apart look alike" {
  expect numbers_of(["Comet", "Cold Oven", "AI", "Alarm"]) == [1, 2, 1, 2]
  expect numbers_of(["X", "X\u{200b}ray", "X\u{a0}ray", "X\tray"]) == [0, 1, 2, 3]
  expect numbers_of(["X", "X\u{200b}", "\u{2764}", "\u{2764}\u{fe0f}"]) == [1, 2, 1, 2]
  expect numbers_of(["\u{c9}", "E\u{301}", "E"]) == [1, 2, 0]
}

test "an emoji has none of the invisible characters that merely follow it" {
  heart = "\u{2764}\u{fe0f}"
  expect Marks([]).of("id", "{heart}{each("\u{200c}", "\u{200d}")}").letters == heart
}

test "a name that shows nothing has no letters" {
  expect Marks([]).of("id", each("\u{ad}", "\u{a0}", "\u{200e} \u{200e}")).letters == ""
}

// ## However a name is spelled

// What reads as one character, as it's usually written, in capitals, and in another way.
table Glyph    | usual: Str       | capital: Str     | other: Str {
  small        | "t"              | "T"              | "t"
  digit        | "3"              | "3"              | "3"
  accented     | "\u{e9}"         | "\u{c9}"         | "e\u{301}"
  two_accents  | "\u{1ec7}"       | "\u{1ec6}"       | "e\u{302}\u{323}"
  loose_accent | "q\u{303}"       | "Q\u{303}"       | "q\u{200e}\u{303}"
  hangul       | "\u{d55c}"       | "\u{d55c}"       | "\u{1112}\u{1161}\u{11ab}"
  devanagari   | "\u{915}\u{93f}" | "\u{915}\u{93f}" | "\u{915}\u{93f}"
}

// These are several characters too, and some of those are invisible.
table Emoji | text: Str {
  france    | "\u{1f1eb}\u{1f1f7}"
  wales     | "\u{1f3f4}\u{e0067}\u{e0062}\u{e0077}\u{e006c}\u{e0073}\u{e007f}"
  scientist | "\u{1f469}\u{1f3fd}\u{200d}\u{1f52c}"
  heart     | "\u{2764}\u{fe0f}"
  keycap    | "1\u{fe0f}\u{20e3}"
}

const spaces: List<Text> = [
  " ",
  "  ",
  "\t",
  "\n",
  "\u{a0}",
  "\u{1680}",
  "\u{2003}",
  "\u{2009}",
  "\u{2028}",
  "\u{202f}",
  "\u{3000}",
]

const invisibles: List<Text> = [
  "",
  "\u{1}",
  "\u{ad}",
  "\u{200b}",
  "\u{200c}",
  "\u{200e}",
  "\u{202e}",
  "\u{2060}",
  "\u{2066}",
  "\u{3164}",
  "\u{feff}",
]

// A joiner between two emoji is part of them, and so is a color selector after one. So these two
// lists are only for the places where those would be strays.
const invisibles_and_joiner: List<Text> = invisibles + ["\u{200d}"]
const invisibles_joiner_and_selector: List<Text> = invisibles_and_joiner + ["\u{fe0f}"]

type Character = glyph(Glyph) | emoji(Emoji)
type Word = List<Character> where 1 <= it.size <= 3
type Words = List<Word> where 1 <= it.size <= 3

fn Character.read(self, is_capital: Bool) -> Text {
  match self {
    :glyph(glyph) => if is_capital { glyph.capital } else { glyph.usual }
    :emoji(emoji) => emoji.text
  }
}

fn Character.pasted(self) -> Text {
  match self {
    :glyph(glyph) =>
      "{sim.one_of([glyph.usual, glyph.other])}{sim.one_of(invisibles_joiner_and_selector)}"
    :emoji(emoji) => "{emoji.text}{sim.one_of(invisibles)}"
  }
}

// Some spaces, with invisible characters among them.
fn gap(least: Int) -> Text {
  parts = List.filled_by(
    least + Sim.below(2),
    _ => "{sim.one_of(invisibles_and_joiner)}{sim.one_of(spaces)}",
  )
  parts.join("") + sim.one_of(invisibles_and_joiner)
}

test "a mark has the characters that a person reads, however the name is spelled" (words: Words) {
  var name = gap(0)
  for i, word in words {
    name.add(word.map(it => it.pasted()).join(""))
    name.add(gap(if i + 1 < words.size { 1 } else { 0 }))
  }

  shown = if words.size > 1 {
    [words[0][0], words[1][0]]
  } else {
    words[0][..min(2, words[0].size)]
  }

  expected = shown.map(it => it.read(is_capital: words.size > 1)).join("")
  expect Marks([]).of("id", name).letters == expected
}
