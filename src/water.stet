// Where fresh water gets to from the sea.
import ./grid { Square }
import ./layout { Layout }

// Water that holds neither the mother nor an arm.
pub fn is_open(layout: Layout, square: Square) -> Bool {
  claim result
    == (layout.den.is_water(square)
      and not (layout.spot is some(spot) and spot.covers(square))
      and every route in layout.routes { not route.has(square) })

  layout.den.is_water(square)
    and not layout.is_under_mother(square)
    and layout.arm_at(square) is none
}

// A spec type, so that a path may have any length.
pub spec data Waterway { squares: List<Square> }

// Whether it leads from the entrance to `end`, side by side and all through open water.
pub spec fn Waterway.leads_to(self, layout: Layout, end: Square) -> Bool {
  @squares.first() == layout.den.entrance
    and @squares.last() == end
    and (every square in @squares { is_open(layout, square) })
    and every index in 1..@squares.size { @squares[index - 1].touches(@squares[index]) }
}

pub spec fn is_fresh(layout: Layout, square: Square) -> Bool {
  any way: Waterway { way.leads_to(layout, square) }
}

pub fn fresh_squares(layout: Layout) -> Set<Square> {
  claim every square: Square { result.has(square) == is_fresh(layout, square) }

  entrance = layout.den.entrance
  if not is_open(layout, entrance) { return Set() }

  prove Waterway { squares: [entrance] }.leads_to(layout, entrance)
  var fresh = Set.of([entrance]), waiting: List<Square> = [entrance]
  while not waiting.is_empty() {
    invariant fresh.has(entrance) and every square in waiting { fresh.has(square) }
    invariant every square in fresh { is_fresh(layout, square) }
    invariant every square in fresh { waiting.has(square) or has_spread(layout, fresh, square) }

    from = waiting.remove(waiting.size - 1)
    reached = from.neighbors().filter(next => not fresh.has(next) and is_open(layout, next))
    prove every next in reached { is_fresh(layout, next) } by { flows_on(layout, from, next) }
    fresh.extend(reached)
    waiting.extend(reached)
  }

  prove every square: Square {
    every way: Waterway {
      if way.leads_to(layout, square) { fresh.has(square) }
    }
  } by {
    holds_every_waterway(layout, fresh, way, square)
  }

  fresh
}

spec fn has_spread(layout: Layout, fresh: Set<Square>, from: Square) -> Bool {
  every next: Square {
    if from.touches(next) and is_open(layout, next) { fresh.has(next) }
  }
}

proof fn flows_on(layout: Layout, from: Square, next: Square) {
  require is_fresh(layout, from), from.touches(next), is_open(layout, next)
  claim is_fresh(layout, next)

  prove every way: Waterway {
    if way.leads_to(layout, from) {
      Waterway { squares: way.squares + [next] }.leads_to(layout, next)
    }
  }
}

// Water that has stopped spreading has reached the end of every waterway.
proof fn holds_every_waterway(layout: Layout, fresh: Set<Square>, way: Waterway, end: Square) {
  require fresh.has(layout.den.entrance),
    every square in fresh { has_spread(layout, fresh, square) }
  claim if way.leads_to(layout, end) { fresh.has(end) }
  decreases way.squares.size

  size = way.squares.size
  if size > 1 {
    shorter = Waterway { squares: way.squares[..size - 1] }
    holds_every_waterway(layout, fresh, shorter, way.squares[size - 2])
  }
}
