// Turns a designer's drag into changes to the floor.
import ../../share/floor { Dab, Floor, Tile }
import ../../share/floor_rule { is_inside, lists_the_changes, marking }
import ../../share/square { Square }
import ./dragging { Span }

// Paints the rectangle that has the span's ends for corners, leaving out the squares that are
// taken.
pub fn filling(span: Span, brush: Tile, ground: Floor, taken: [Square]) -> List<Dab> {
  claim every dab: Dab { result.has(dab) == is_meant(dab, span, brush, ground, taken) }

  var dabs = List<Dab>()
  squares = ground.squares()
  for done, spot in squares {
    invariant every dab: Dab {
      dabs.has(dab)
        == (squares[..done].has(dab.square) and is_meant(dab, span, brush, ground, taken))
    }

    was = ground.tile(spot) else panic("the floor has each of its squares")
    if covers(span, spot) and was != brush and not taken.has(spot) {
      dabs.push(Dab { square: spot, was, now: brush })
    }
  }

  dabs
}

spec fn is_meant(dab: Dab, span: Span, brush: Tile, ground: Floor, taken: [Square]) -> Bool {
  spot = dab.square
  is_between(span.from.column, spot.column, span.to.column)
    and is_between(span.from.row, spot.row, span.to.row)
    and is_inside(ground, spot)
    and not taken.has(spot)
    and dab.was == marking(ground, spot)
    and dab.was != brush
    and dab.now == brush
}

spec fn is_between(one_end: Int, middle: Int, other_end: Int) -> Bool {
  one_end <= middle <= other_end or other_end <= middle <= one_end
}

fn covers(span: Span, spot: Square) -> Bool {
  Span { from, to } = span
  min(from.column, to.column) <= spot.column <= max(from.column, to.column)
    and min(from.row, to.row) <= spot.row <= max(from.row, to.row)
}

pub fn undoing(dabs: [Dab]) -> List<Dab> {
  dabs.map(dab => Dab { square: dab.square, was: dab.now, now: dab.was })
}

// The server's `paint` returns such a list, whatever the designer saw when they drew their stroke.
pub proof fn undo_restores_every_square(before: Floor, after: Floor, dabs: [Dab], spot: Square) {
  require lists_the_changes(before, after, dabs)
  claim marking(after.painted(undoing(dabs)), spot) == marking(before, spot)

  // Either the square changed, and has a dab, or it needs none.
  spec own = Dab { square: spot, was: marking(before, spot), now: marking(after, spot) }
  prove dabs.has(own) == (own.was != own.now)
  prove every dab in dabs {
    if dab.square == spot { dab == own }
  }

  prove every dab in undoing(dabs) {
    if dab.square == spot { dab.now == own.was }
  }
}
