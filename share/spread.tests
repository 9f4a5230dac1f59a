import ./floor { drawn }
import ./square { at }

fn picture(ground: Floor, source: Str, noise: Points) -> List<Text> {
  sound = Spread(ground, at(source), noise)
  ground.squares().map(spot => "{sound.at(spot)}").chunks(ground.width).map(row => row.join(""))
}

test "noise loses a point for each square, on a walkway too, and stops at zero" {
  ground = drawn(".....\n..=..\n..=..\n.....")
  expect picture(ground, "B2", 3) == ["12100", "23210", "12100", "01000"]
  expect picture(ground, "B2", 1) == ["00000", "01000", "00000", "00000"]
  expect picture(ground, "B2", 0) == ["00000", "00000", "00000", "00000"]
}

test "noise crosses an entrance as it does a walkway" {
  expect picture(drawn(".>..\n####\n....\n...."), "A1", 4) == ["4321", "0000", "0000", "0000"]
}

test "noise goes around a partition, and never outside the gallery" {
  ground = drawn(".....\n.#...\n.#...\n.#...")
  expect picture(ground, "A4", 9) == ["65432", "70321", "80210", "90100"]
  path = Spread(ground, at("A4"), 9).path_to(at("C3"))
  expect path.map(spot => spot.name()).join(" ") == "A4 A3 A2 A1 B1 C1 C2 C3"
}

test "partitions that touch at their corners shut noise in" {
  expect Spread(drawn(".#..\n#...\n....\n...."), at("A1"), 99).at(at("B2")) == 0
}

test "the loudest exhibit is heard across the largest gallery, and not round its edge" {
  sound = Spread(Floor { width: 26, depth: 20 }, at("Z1"), 99)
  expect sound.at(at("A20")) == 55 and sound.at(at("A2")) == 73
}

type Small = Int where 0 <= it < 6

test "a path has a step for each point that's lost, and crosses no partition" (
  walls: List<(Small, Small)>,
  start: (Small, Small),
  noise: Points,
) {
  var ground = Floor { width: 6, depth: 6 }
  for (column, row) in walls { ground.tiles[Square { column, row }.index()] = :partition }
  source = Square { column: start.0, row: start.1 }
  ground.tiles[source.index()] = :open
  sound = Spread(ground, source, noise)
  for end in ground.squares() {
    path = sound.path_to(end)
    expect path.is_empty() == (sound.at(end) == 0)
    if path.is_empty() { continue }
    expect path[0] == source and path.last() == end and path.size - 1 == noise - sound.at(end)
    expect path.all(spot => ground.is_open(spot))
    for i in 1..path.size { expect path[i - 1].distance_to(path[i]) == 1 }
  }
}
