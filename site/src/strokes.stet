// Turns a designer's drag into changes to the floor.
import ../../share/floor { Dab, Floor, Tile }
import ../../share/square { Square }
import ./dragging { Span }

// Paints the rectangle that has the span's ends for corners, leaving out the squares that are
// taken.
pub fn filling(span: Span, brush: Tile, ground: Floor, taken: [Square]) -> List<Dab> {
  var dabs = List<Dab>()
  for spot in ground.squares() {
    was = ground.tile(spot) else continue
    if covers(span, spot) and was != brush and not taken.has(spot) {
      dabs.push(Dab { square: spot, was, now: brush })
    }
  }

  dabs
}

fn covers(span: Span, spot: Square) -> Bool {
  Span { from, to } = span
  min(from.column, to.column) <= spot.column <= max(from.column, to.column)
    and min(from.row, to.row) <= spot.row <= max(from.row, to.row)
}

pub fn undoing(dabs: [Dab]) -> List<Dab> {
  dabs.map(dab => Dab { square: dab.square, was: dab.now, now: dab.was })
}
