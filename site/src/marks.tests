import ../../share/exhibit { Details, Name }

// The number of each of these exhibits, or 0 if it has none.
fn numbers_of(names: [Name]) -> List<Int> {
  on_floor = List.filled_by(names.size, i => Placed {
    id: "{i}",
    builder: "Ann",
    details: Details { name: names[i], noise: 0, tolerance: 0 },
    square: Square { column: i, row: 0 },
  })

  marks = Marks(on_floor)
  on_floor.map(placed => marks.of(placed.id, placed.details.name).number else 0)
}

test "only those that would look alike are numbered, oldest first" {
  expect numbers_of(["Tesla Coil", "Drum", "M10", "Thermal Camera", "M11", "Dishes", "M"])
    == [1, 0, 1, 2, 2, 0, 0]
}

test "letters that are hard to tell apart look alike" {
  expect numbers_of(["Comet", "Cold Oven", "AI", "Alarm"]) == [1, 2, 1, 2]
  expect numbers_of(["X", "X\u{200b}ray", "X\u{a0}ray", "X\tray"]) == [1, 2, 3, 4]
  expect numbers_of(["\u{c9}", "E\u{301}", "E"]) == [1, 2, 0]
}
