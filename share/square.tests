// The square that has a name such as "C4".
pub fn at(name: Str) -> Square {
  Square { column: Int(name[0] - 'A'), row: (name[1..].to_int() else panic("no row")) - 1 }
}

expect Square { column: 0, row: 0 }.name() == "A1"
expect Square { column: 25, row: 19 }.name() == "Z20"
expect at("B7").distance_to(at("E3")) == 7

test "a step goes one square, and never round an edge" {
  expect Direction.all.filter_map(way => at("C4").step(way)) == ["C3", "B4", "D4", "C5"].map(at)
  expect Direction.all.filter_map(way => at("A20").step(way)) == ["A19", "B20"].map(at)
  expect Direction.all.filter_map(way => at("Z1").step(way)) == ["Y1", "Z2"].map(at)
}
