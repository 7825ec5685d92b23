// Why a flood that has stopped spreading holds all of the fresh water.
part of area

spec fn Area.has_at(self, column: Int, row: Int) -> Bool {
  0 <= column < max_side and 0 <= row < max_side and @has(Square { column, row })
}

spec fn Area.has_fresh_water_of(self, layout: Layout) -> Bool {
  every square: Square {
    if is_fresh(layout, square) { @has(square) }
  }
}

proof fn floods_all_fresh_water(fresh: Area, open: Area, layout: Layout) {
  require fresh.has_spread(open, layout.den.entrance), open.has_water_of(layout)
  claim fresh.has_fresh_water_of(layout)

  prove every end: Square {
    every way: Waterway {
      if way.leads_to(layout, end) { fresh.has(end) }
    }
  } by {
    floods_every_waterway(fresh, open, layout, way, end)
  }
}

proof fn floods_every_waterway(
  fresh: Area,
  open: Area,
  layout: Layout,
  way: Waterway,
  end: Square,
) {
  require fresh.has_spread(open, layout.den.entrance), open.has_water_of(layout)
  claim if way.leads_to(layout, end) { fresh.has(end) }
  decreases way.squares.size

  size = way.squares.size
  if size > 1 {
    shorter = Waterway { squares: way.squares[..size - 1] }
    floods_every_waterway(fresh, open, layout, shorter, way.squares[size - 2])
  }
}
