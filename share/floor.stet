// The gallery's floor, as the designer has laid it out.
import json { Json }
import ./floor_rule { can_stand_on, is_inside, is_painted, lists_the_changes, marking }
import ./square { Square, max_columns, max_rows, max_squares }

pub type Tile = open | walkway | partition | entrance

pub type Width = Int where 4 <= it <= max_columns, "Enter a whole number from 4 to 26."
pub type Depth = Int where 4 <= it <= max_rows, "Enter a whole number from 4 to 20."

// There's a tile for every square of the largest gallery, so shrinking the floor loses none.
pub type Tiles = List<Tile> where it.size == max_squares

pub data Floor {
  width: Width = 20,
  depth: Depth = 12,
  tiles: Tiles = List.filled(max_squares, Tile.open),
}

// Everyone may see all of the floor, so it's sent just as it's saved.
pub Floor is Json

// It's none for a square that's outside the gallery.
pub fn Floor.tile(self, spot: Square) -> Tile? {
  claim if is_inside(self, spot) { result == marking(self, spot) } else { result is none }

  if spot.column < @width and spot.row < @depth { @tiles[spot.index()] } else { none }
}

// Whether an exhibit may stand there, if no other does.
pub fn Floor.is_open(self, spot: Square) -> Bool {
  claim result == can_stand_on(self, spot)

  @tile(spot) is some(:open)
}

// Every square of the gallery, a row at a time.
pub fn Floor.squares(self) -> List<Square> {
  claim every spot: Square {
    result.has(spot) == (spot.column < @width and spot.row < @depth)
  }

  var squares = List<Square>()
  for row in 0..@depth {
    for column in 0..@width { squares.push(Square { column, row }) }
  }

  squares
}

// A change to one square. `was` is what the designer saw there.
pub data Dab { square: Square, was: Tile, now: Tile }

pub type Stroke = List<Dab> where it.size <= max_squares

pub fn Floor.painted(self, dabs: [Dab]) -> Floor {
  claim is_painted(self, dabs, result)

  var ground = copy self
  for dab in dabs { ground.tiles[dab.square.index()] = dab.now }
  ground
}

// The dabs that would turn this floor's tiles into another's.
pub fn Floor.changes_to(self, other: Floor) -> List<Dab> {
  claim lists_the_changes(self, other, result)

  Floor { width: max_columns, depth: max_rows }.squares()
    .map(square => Dab { square, was: @tiles[square.index()], now: other.tiles[square.index()] })
    .filter(dab => dab.was != dab.now)
}
