// The letters that stand for an exhibit, with a number if they'd look like another's.
import unicode
import ../../share/exhibit { Placed }
import ../../share/square { Square }

// The number is drawn under the letters, so "M" with a 1 can't be taken for "M1".
pub data Mark { letters: Text, number: Int? }

data Entry { id: Text, look: Text }

pub type Marks { entries: List<Entry> }

// Pass the plan's exhibits, which are in the same order for everyone, and not a preview's.
pub fn Marks.new(on_floor: [Placed]) -> Marks {
  Marks {
    entries: on_floor.map(placed => Entry {
      id: placed.id,
      look: look_of(initials(placed.details.name)),
    }),
  }
}

// One that's in a workshop comes after all those that are on the floor.
pub fn Marks.of(self, id: Str, name: Str) -> Mark {
  letters = initials(name)
  look = look_of(letters)
  alike = @entries.filter(entry => entry.look == look)
  if alike.all(entry => entry.id == id) { return Mark { letters, number: none } }
  Mark { letters, number: 1 + (alike.find_where(entry => entry.id == id) else alike.size) }
}

// No exhibit has the mark of another that's on the floor, even while it's previewed from a
// workshop.
pub proof fn no_two_look_alike(on_floor: [Placed], placed: Placed, other: Placed) {
  require on_floor.has(placed), other.id != placed.id

  spec one = Marks(on_floor).of(placed.id, placed.details.name)
  spec another = Marks(on_floor).of(other.id, other.details.name)
  claim look_of(one.letters) != look_of(another.letters) or one.number != another.number
}

pub proof fn a_move_changes_no_mark(on_floor: [Placed], id: Str, to: Square) {
  spec moved =
    on_floor.map(placed => if placed.id == id { Placed { ..placed, square: to } } else { placed })
  claim Marks(moved) == Marks(on_floor)
}

// It's the same for letters that are hard to tell apart. A small l is drawn just as a capital I is.
// A mark keeps an emoji's invisible parts, but they're dropped here, so that a heart looks like a
// heart whether or not it asks for color.
fn look_of(letters: Str) -> Text {
  visible = without_invisibles(unicode.nfkc(letters), keeps_emoji_parts: false)
  unicode.name_key(visible.replace("l", "I"))
}

// The first letters of a name's first two words, or the start of its only word.
fn initials(name: Str) -> Text {
  var first = ""
  for word in unicode.split_where(name, it => it.is_space()) {
    start = start_of(word)
    if first.is_empty() {
      first = start
    } else if not start.is_empty() {
      return unicode.upper(unicode.first_graphemes(first, 1) + unicode.first_graphemes(start, 1))
    }
  }

  first
}

// The first two characters that a person reads in a word, with each accent joined to its letter.
fn start_of(word: Str) -> Text {
  var kept = ""
  for character in unicode.graphemes(word) {
    kept.add(as_drawn(character))

    // A full floor has hundreds of marks to draw, so this stops early. It waits for a third
    // character, since an accent of the second may come after something invisible.
    if unicode.grapheme_count(kept) > 2 { break }
  }

  unicode.nfc(unicode.first_graphemes(kept, 2))
}

// A pasted name may have invisible characters anywhere, and they mustn't count as its letters. But
// an emoji needs some of its own, other than a joiner at either end, which joins nothing.
fn as_drawn(character: Str) -> Text {
  may_be_emoji = character.chars.any(it => unicode.is_punctuation_or_symbol(it) or it == keycap)
  trimmed = unicode.trim_where(character, it => it == joiner)
  without_invisibles(trimmed, keeps_emoji_parts: may_be_emoji)
}

fn without_invisibles(text: Str, keeps_emoji_parts: Bool) -> Text {
  var kept = ""
  for part in text.chars {
    if not is_invisible(part) or (keeps_emoji_parts and shapes_an_emoji(part)) {
      kept.push_char(part)
    }
  }

  kept
}

const joiner: Char = '\u{200d}'
const keycap: Char = '\u{20e3}'

// These join two emoji into one, ask for color, and spell the flag of a place such as Wales.
fn shapes_an_emoji(part: Char) -> Bool {
  part == joiner or part is '\u{fe0f}' | '\u{e0020}'..='\u{e007f}'
}

fn is_invisible(part: Char) -> Bool {
  unicode.is_default_ignorable(part) or unicode.category(part) == :control
}

expect initials(" Tesla  coil show") == "TC"
expect initials("Écho") == "Éc"
expect initials("X") == "X"
