// The letters that stand for an exhibit, with a number if they'd look like another's.
import unicode
import ../../share/exhibit { Placed }
import ../../share/square { Square }

// The number is drawn under the letters, so "M" with a 1 can't be taken for "M1".
pub data Mark { letters: Text, number: Int? }

data Entry { id: Text, look: Text }

pub type Marks { entries: List<Entry> }

// Pass the plan's exhibits, which are in the same order for everyone, and not a preview's.
pub fn Marks.new(on_floor: [Placed]) -> Marks {
  Marks {
    entries: on_floor.map(placed => Entry {
      id: placed.id,
      look: look_of(initials(placed.details.name)),
    }),
  }
}

// One that's in a workshop comes after all those that are on the floor.
pub fn Marks.of(self, id: Str, name: Str) -> Mark {
  letters = initials(name)
  look = look_of(letters)
  alike = @entries.filter(entry => entry.look == look)
  if alike.all(entry => entry.id == id) { return Mark { letters, number: none } }
  Mark { letters, number: 1 + (alike.find_where(entry => entry.id == id) else alike.size) }
}

// No exhibit has the mark of another that's on the floor, even while it's previewed from a
// workshop.
pub proof fn no_two_look_alike(on_floor: [Placed], placed: Placed, other: Placed) {
  require on_floor.has(placed), other.id != placed.id

  spec one = Marks(on_floor).of(placed.id, placed.details.name)
  spec another = Marks(on_floor).of(other.id, other.details.name)
  claim look_of(one.letters) != look_of(another.letters) or one.number != another.number
}

pub proof fn a_move_changes_no_mark(on_floor: [Placed], id: Str, to: Square) {
  spec moved =
    on_floor.map(placed => if placed.id == id { Placed { ..placed, square: to } } else { placed })
  claim Marks(moved) == Marks(on_floor)
}

// It's the same for letters that are hard to tell apart. A small l is drawn just as a capital I is.
fn look_of(letters: Str) -> Text {
  var visible = ""
  for letter in unicode.nfkc(letters).chars {
    if not unicode.is_default_ignorable(letter) { visible.push_char(letter) }
  }

  unicode.name_key(visible.replace("l", "I"))
}

// The first letters of a name's first two words, or the start of its only word.
fn initials(name: Str) -> Text {
  words = name.split(' ').list().filter(word => not word.is_empty())
  [first, second, ..] = words else return start_of(name.trim(), 2)
  unicode.upper(start_of(first, 1) + start_of(second, 1))
}

fn start_of(word: Str, length: Int) -> Text {
  var start = ""
  for letter in word.chars {
    if start.char_count() < length { start.push_char(letter) }
  }

  start
}

expect initials(" Tesla  coil show") == "TC"
expect initials("Écho") == "Éc"
expect initials("X") == "X"
