// The small pieces that stand for an exhibit, on the floor and in lists.
import unicode

pub view Token(name: Str, is_mine: Bool = false) {
  <span class="token" class.mine={is_mine} aria-hidden="true">{initials(name)}</span>
}

// `excess` is how far an exhibit is over its tolerance.
pub view StatusBadge(excess: Int) {
  if excess > 0 {
    <span class="badge danger">"{excess} over"</span>
  } else if excess == 0 {
    <span class="badge warning">"At its limit"</span>
  } else {
    <span class="badge success">"{-excess} to spare"</span>
  }
}

// The first letters of a name's first two words, or the start of its only word.
fn initials(name: Str) -> Text {
  words = name.split(' ').list().filter(word => not word.is_empty())
  [first, second, ..] = words else return start_of(name.trim(), 2)
  unicode.upper(start_of(first, 1) + start_of(second, 1))
}

fn start_of(word: Str, length: Int) -> Text {
  var start = ""
  for letter in word.chars {
    if start.char_count() < length { start.push_char(letter) }
  }

  start
}

expect initials(" Tesla  coil show") == "TC"
expect initials("Écho") == "Éc"
expect initials("X") == "X"
