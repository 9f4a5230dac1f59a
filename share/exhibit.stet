// What people say about an exhibit. A form shows the message that follows each `where`.
import ./square { Square }

pub type Name = Text
  where not it.is_blank() and it.char_count() <= 60, "Enter a name of up to 60 characters."

// Why a designer has sent an exhibit back to its workshop.
pub type Reason = Text
  where not it.is_blank() and it.char_count() <= 300, "Give a reason, in up to 300 characters."

pub type Points = Int where 0 <= it <= 99, "Enter a whole number from 0 to 99."

// `noise` is what it makes, and `tolerance` is the most that it can put up with from the others.
pub data Details { name: Name, noise: Points, tolerance: Points }

// An exhibit on the floor, as everyone sees it. `builder` is a person's name.
pub data Placed { key id: Text, builder: Text, details: Details, square: Square }

pub fn Placed.full_name(self) -> Text { "{@builder}'s {@details.name}" }

// For a warning. It names three, and counts the rest.
pub fn names_of(exhibits: [Placed]) -> Text {
  named = min(exhibits.size, 3)
  names = exhibits[..named].map(it => it.full_name()).join(", ")
  if named == exhibits.size { names } else { "{names} and {exhibits.size - named} more" }
}
