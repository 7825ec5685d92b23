// A slow, plain solver to check the real one and the hints against. It tries every way to lay or
// lengthen every arm, and asks only the proved rules whether that is allowed and safe.
import random
import ./den { Arm, Den }
import ./eggs
import ./grid { Square }
import ./layout { Layout }

pub fn every_solution(layout: Layout) -> List<Layout> {
  var layouts: List<Layout> = [layout]
  for arm in 0..layout.routes.size {
    layouts += layouts.flat_map(partial => every_extension(partial, arm))
  }

  layouts.filter(finished => eggs.are_all_safe(finished))
}

pub fn every_extension(layout: Layout, arm: Size) -> List<Layout> {
  route = layout.routes[arm]
  var found = List<Layout>()
  steps = if route.last() is some(tip) { tip.neighbors() } else { layout.den.squares() }
  for square in steps {
    var longer = layout
    longer.lay(arm, route + [square]) catch _ { continue }
    found.append(every_extension(longer, arm))
    found.push(longer)
  }

  found
}

// A swap done the long way: lift both arms, and lay each on the other's route, if the rules allow.
pub fn swap_by_hand(layout: Layout, first: Size, second: Size) -> Layout? {
  var traded = layout
  for arm in [first, second] {
    traded.lift(arm) catch _ { return none }
  }

  for (arm, other) in [(first, second), (second, first)] {
    route = layout.routes[other]
    if not route.is_empty() {
      traded.lay(arm, route) catch _ { return none }
    }
  }

  traded
}

// A tiny random den with the mother seated, and now and then an arm laid. Many have no solution.
pub fn tiny_layout(seed: Int) -> Layout {
  var rng = random.new(seed)
  loop {
    var layout = Layout.new(tiny_den(edit rng))
    layout.sit(rng.choice(layout.den.spots()) else continue)
    if eggs.survey(layout).any(cluster => not cluster.has_water) { continue }
    for arm in 0..layout.routes.size {
      if rng.chance(0.2) and rng.choice(every_extension(layout, arm)) is some(laid) {
        layout = laid
      }
    }

    return layout
  }
}

fn tiny_den(edit rng: random.Rng) -> Den {
  squares = List.filled_by(30, index => Square { column: index % 6, row: index / 6 })
  inner = squares.filter(square => 0 < square.column < 5 and 0 < square.row < 4)
  egg_count = 2 + rng.below(2)
  clusters = rng.sample(inner, egg_count)
  others = rng.sample(squares.filter(square => not clusters.has(square)), 6)
  var arms = List<Arm>()
  for _ in 0..3 {
    arms.push(Arm { length: 2 + rng.below(4), bends: rng.below(3) })
  }

  Den { width: 6, height: 5, entrance: others[0], rock: Set.of(others[1..]), eggs: clusters, arms }
}
