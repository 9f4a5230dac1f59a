import ./square { at }

// The floor in a picture, where # is a partition, = is a walkway and > is an entrance.
pub fn drawn(picture: Str) -> Floor {
  lines = picture.lines()
  var ground = Floor { width: lines[0].size, depth: lines.size }
  for spot in ground.squares() {
    ground.tiles[spot.index()] = match lines[spot.row][spot.column] {
      '#' => :partition
      '=' => :walkway
      '>' => :entrance
      else => :open
    }
  }

  ground
}

test "only a plain square inside the gallery is open" {
  ground = drawn(".#=>.\n.....\n.....\n.....")
  expect ground.is_open(at(each("A1", "E4")))
  expect not ground.is_open(at(each("B1", "C1", "D1", "F1", "A5")))
  expect ground.squares().size == 20
}

test "a stroke changes just its own squares, and the last dab on a square shows" {
  dabs = [
    Dab { square: at("B1"), was: :partition, now: :open },
    Dab { square: at("A2"), was: :open, now: :partition },
    Dab { square: at("A2"), was: :open, now: :walkway },
  ]

  expect drawn(".#=.\n....\n....\n...#").painted(dabs) == drawn("..=.\n=...\n....\n...#")
}
