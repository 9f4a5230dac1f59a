// The squares of the largest gallery, which are named as a spreadsheet's cells are.

pub const max_columns = 26  // There's one for each letter.
pub const max_rows = 20
pub const max_squares = max_columns * max_rows

pub type Column = Int where 0 <= it < max_columns
pub type Row = Int where 0 <= it < max_rows

pub data Square { column: Column, row: Row }

pub type Direction = up | left | right | down

// Its place in a list that has an item for every square.
pub fn Square.index(self) -> Int { @row * max_columns + @column }

pub fn column_letter(column: Column) -> Text { "{Char(u8('A' + column))}" }

pub fn Square.name(self) -> Text { "{column_letter(@column)}{@row + 1}" }

// The next square in that direction, or none at the edge.
pub fn Square.step(self, direction: Direction) -> Square? {
  match direction {
    :up => Square { column: @column, row: try Row.of(@row - 1) }
    :down => Square { column: @column, row: try Row.of(@row + 1) }
    :left => Square { column: try Column.of(@column - 1), row: @row }
    :right => Square { column: try Column.of(@column + 1), row: @row }
  }
}

// How many steps apart two squares are, if nothing is in the way.
pub fn Square.distance_to(self, other: Square) -> Int {
  (@column - other.column).abs() + (@row - other.row).abs()
}
