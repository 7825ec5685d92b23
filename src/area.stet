// A set of squares with a bit for each, for searches that flood a den many thousands of times.
import ./grid { Square, max_side }

pub type Area { rows: [u16; max_side] }

pub fn Area.new() -> Area { Area { rows: [0; max_side] } }

pub fn Area.of(squares: [Square]) -> Area {
  var area = Area.new()
  for square in squares { area.add(square) }
  area
}

pub fn Area.add(edit self, square: Square) { @rows[square.row] |= 1 << square.column }

pub fn Area.has(self, square: Square) -> Bool { ((@rows[square.row] >> square.column) & 1) == 1 }

pub fn Area.is_empty(self) -> Bool { self == Area.new() }

pub fn Area.union(self, other: Area) -> Area { by_row(row => @rows[row] | other.rows[row]) }

pub fn Area.intersection(self, other: Area) -> Area { by_row(row => @rows[row] & other.rows[row]) }

pub fn Area.without(self, other: Area) -> Area { by_row(row => @rows[row] & ~other.rows[row]) }

pub fn Area.overlaps(self, other: Area) -> Bool { not @intersection(other).is_empty() }

pub fn Area.has_all(self, other: Area) -> Bool { other.without(self).is_empty() }

// Every square that touches one of these.
pub fn Area.neighbors(self) -> Area {
  by_row(row => {
    above = if row > 0 { @rows[row - 1] } else { 0 }
    below = if row < max_side - 1 { @rows[row + 1] } else { 0 }
    above | below | (@rows[row] <<% 1) | (@rows[row] >> 1)
  })
}

// The part of the area that is joined to the source. It's empty if the source is outside.
pub fn Area.joined_to(self, source: Square) -> Area {
  var reached = @intersection(Area.of([source]))
  loop {
    wider = @intersection(reached.union(reached.neighbors()))
    if wider == reached { return reached }
    reached = wider
  }
}

// Whether this open water leads from the entrance to a side of each of the eggs.
pub fn Area.waters(self, eggs: Area, entrance: Square) -> Bool {
  @joined_to(entrance).neighbors().has_all(eggs)
}

fn by_row(bits: fn(Size) -> u16) -> Area {
  var area = Area.new()
  for row in 0..max_side { area.rows[row] = bits(row) }
  area
}
