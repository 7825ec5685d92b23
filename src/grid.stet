// Squares, their names, and the spot where the mother sits.

// The most squares that a den has across or down.
pub const max_side = 16

pub type Coordinate = Int where 0 <= it < max_side

// Counted from the top left, which the player knows as a1.
pub data Square { column: Coordinate, row: Coordinate }

pub Square is Shown {
  fn text(self) -> Text { "{column_letter(@column)}{@row + 1}" }
}

pub fn column_letter(column: Coordinate) -> Char { Char('a' + u8(column)) }

// Reads a name in lower case, such as "c12".
pub fn Square.parse(name: Str) -> Square? {
  letter = try name.get(0)
  if letter is not 'a'..='z' { return none }
  number = try name[1..].parse_digits(10)
  Square.at(Int(letter - 'a'), Int(try u8.of(number)) - 1)
}

// Returns none beyond the edge of the largest den.
pub fn Square.at(column: Int, row: Int) -> Square? {
  Square { column: try Coordinate.of(column), row: try Coordinate.of(row) }
}

pub fn Square.distance(self, other: Square) -> Int {
  (@column - other.column).abs() + (@row - other.row).abs()
}

pub fn Square.touches(self, other: Square) -> Bool {
  // Squares touch along a side, and not at a corner.
  claim result
    == ((@row == other.row and (@column == other.column + 1 or other.column == @column + 1))
      or (@column == other.column and (@row == other.row + 1 or other.row == @row + 1)))

  @distance(other) == 1
}

pub fn Square.is_in_line_with(self, other: Square) -> Bool {
  @column == other.column or @row == other.row
}

// Routes are listed in this order, so changing it would change which den a number gives.
pub table Direction | across: Int | down: Int {
  north             | 0           | -1
  east              | 1           | 0
  south             | 0           | 1
  west              | -1          | 0
}

pub fn Square.step(self, direction: Direction) -> Square? {
  Square.at(@column + direction.across, @row + direction.down)
}

pub fn Square.neighbors(self) -> List<Square> {
  claim every other: Square { result.has(other) == @touches(other) }

  Direction.all.filter_map(direction => @step(direction))
}

// The two squares by two that the mother fills, named by the top left one.
pub data Spot { corner: Square } where corner.column < max_side - 1 and corner.row < max_side - 1

pub fn Spot.at(corner: Square) -> Spot? {
  if corner.column < max_side - 1 and corner.row < max_side - 1 { Spot { corner } } else { none }
}

pub fn Spot.covers(self, square: Square) -> Bool {
  0 <= square.column - @corner.column <= 1 and 0 <= square.row - @corner.row <= 1
}

// In reading order, which the picture and the dens both depend on.
pub fn Spot.squares(self) -> [Square; 4] {
  claim every square: Square { result.has(square) == @covers(square) }

  Square { column, row } = @corner
  [
    Square { column, row },
    Square { column: column + 1, row },
    Square { column, row: row + 1 },
    Square { column: column + 1, row: row + 1 },
  ]
}

// The square of her body from which an arm would set out for the target.
pub fn Spot.nearest(self, target: Square) -> Square {
  claim @covers(result)
  claim every other: Square {
    if @covers(other) { result.distance(target) <= other.distance(target) }
  }

  Square {
    column: target.column.clamp(@corner.column, @corner.column + 1),
    row: target.row.clamp(@corner.row, @corner.row + 1),
  }
}
