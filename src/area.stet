// A set of squares with a bit for each, for searches that flood a den many thousands of times.
import ./eggs { is_watered }
import ./grid { Square, max_side }
import ./layout { Layout }
import ./water { Waterway, is_fresh, is_open }

part proofs/area

pub type Area { rows: [u16; max_side] }

pub fn Area.new() -> Area {
  claim every square: Square { not result.has(square) }

  Area { rows: [0; max_side] }
}

pub fn Area.of(squares: [Square]) -> Area {
  claim every square: Square { result.has(square) == squares.has(square) }

  var area = Area.new()
  for square in squares { area.add(square) }
  area
}

pub fn Area.add(edit self, square: Square) {
  claim every other: Square { @has(other) == (other == square or (old self).has(other)) }

  @rows[square.row] |= 1 << square.column
}

pub fn Area.has(self, square: Square) -> Bool { ((@rows[square.row] >> square.column) & 1) == 1 }

pub fn Area.is_empty(self) -> Bool {
  claim result == every square: Square { not @has(square) }

  prove every row in 0..max_side {
    @rows[row] == 0 or any column in 0..max_side { @has(Square { column, row }) }
  }

  self == Area.new()
}

pub fn Area.union(self, other: Area) -> Area {
  claim every square: Square { result.has(square) == (@has(square) or other.has(square)) }

  by_row(row => @rows[row] | other.rows[row])
}

pub fn Area.intersection(self, other: Area) -> Area {
  claim every square: Square { result.has(square) == (@has(square) and other.has(square)) }

  by_row(row => @rows[row] & other.rows[row])
}

pub fn Area.without(self, other: Area) -> Area {
  claim every square: Square {
    result.has(square) == (@has(square) and not other.has(square))
  }

  by_row(row => @rows[row] & ~other.rows[row])
}

pub fn Area.overlaps(self, other: Area) -> Bool {
  claim result == any square: Square { @has(square) and other.has(square) }

  not @intersection(other).is_empty()
}

pub fn Area.has_all(self, other: Area) -> Bool {
  claim result == every square: Square { @has(square) or not other.has(square) }

  other.without(self).is_empty()
}

// Every square that touches one of these.
pub fn Area.neighbors(self) -> Area {
  claim every square: Square {
    result.has(square) == any other: Square { @has(other) and other.touches(square) }
  }

  around = by_row(row => {
    above = if row > 0 { @rows[row - 1] } else { 0 }
    below = if row < max_side - 1 { @rows[row + 1] } else { 0 }
    above | below | (@rows[row] <<% 1) | (@rows[row] >> 1)
  })

  prove every square: Square {
    around.has(square)
      == (@has_at(square.column, square.row - 1)
        or @has_at(square.column, square.row + 1)
        or @has_at(square.column - 1, square.row)
        or @has_at(square.column + 1, square.row))
  }

  around
}

// The part of the area that is joined to the source. It's empty if the source is outside.
pub fn Area.joined_to(self, source: Square) -> Area {
  claim result.has_spread(self, source)

  var reached = @intersection(Area.of([source]))
  loop {
    wider = @intersection(reached.union(reached.neighbors()))
    if wider == reached { return reached }
    reached = wider
  }
}

// Whether this open water leads from the entrance to a side of each of the eggs.
pub fn Area.waters(self, eggs: Area, entrance: Square) -> Bool {
  // It never misses water that gets to the eggs by the rules.
  claim every layout: Layout {
    if layout.den.entrance == entrance
        and @has_water_of(layout)
        and (every egg: Square {
          if eggs.has(egg) { is_watered(layout, egg) }
        }) {
      result
    }
  }

  fresh = @joined_to(entrance)
  prove every layout: Layout {
    if layout.den.entrance == entrance and @has_water_of(layout) {
      fresh.has_fresh_water_of(layout)
    }
  } by {
    floods_all_fresh_water(fresh, self, layout)
  }

  fresh.neighbors().has_all(eggs)
}

pub spec fn Area.has_water_of(self, layout: Layout) -> Bool {
  every square: Square {
    if is_open(layout, square) { @has(square) }
  }
}

// Whether a flood from the source has nowhere left to go in the open water.
pub spec fn Area.has_spread(self, open: Area, source: Square) -> Bool {
  (@has(source) or not open.has(source)) and every from: Square {
    every next: Square {
      if @has(from) and from.touches(next) and open.has(next) { @has(next) }
    }
  }
}

fn by_row(bits: fn(Size) -> u16) -> Area {
  var area = Area.new()
  for row in 0..max_side { area.rows[row] = bits(row) }
  area
}
