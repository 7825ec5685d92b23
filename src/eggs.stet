// How each egg cluster is faring.
import ./grid { Square }
import ./layout { Layout }
import ./water

// A cluster with no arm is neglected, and one with no water is smothered. It can be both.
pub data Cluster { square: Square, has_arm: Bool, has_water: Bool }

pub fn Cluster.is_safe(self) -> Bool { @has_arm and @has_water }

pub spec fn is_touched(layout: Layout, egg: Square) -> Bool {
  any route in layout.routes {
    any square in route { square.touches(egg) }
  }
}

pub spec fn is_watered(layout: Layout, egg: Square) -> Bool {
  any square: Square { egg.touches(square) and water.is_fresh(layout, square) }
}

pub spec fn is_won(layout: Layout) -> Bool {
  every egg in layout.den.eggs { is_touched(layout, egg) and is_watered(layout, egg) }
}

// Whether no cluster has gained or lost an arm or its water.
pub spec fn fare_the_same(now: Layout, was: Layout) -> Bool {
  every egg in was.den.eggs {
    is_touched(now, egg) == is_touched(was, egg) and is_watered(now, egg) == is_watered(was, egg)
  }
}

// It makes no difference to the eggs which arm lies on a square.
pub proof fn any_arm_will_do(now: Layout, was: Layout) {
  require now.covers_the_same_as(was)
  claim fare_the_same(now, was)
}

pub fn survey(layout: Layout) -> List<Cluster> {
  claim result.size == layout.den.eggs.size
  claim every index, egg in layout.den.eggs {
    result[index].square == egg
      and result[index].has_arm == is_touched(layout, egg)
      and result[index].has_water == is_watered(layout, egg)
      and result[index].is_safe() == (is_touched(layout, egg) and is_watered(layout, egg))
  }

  // However well they are tended, no eggs are called safe behind a blocked entrance.
  claim if not water.is_open(layout, layout.den.entrance) {
    every cluster in result { not cluster.is_safe() }
  }

  fresh = water.fresh_squares(layout)
  layout.den.eggs.map(egg => Cluster {
    square: egg,
    has_arm: has_arm(layout, egg),
    has_water: egg.neighbors().any(square => fresh.has(square)),
  })
}

pub fn neglected(layout: Layout) -> List<Square> {
  claim result == layout.den.eggs.filter(egg => not is_touched(layout, egg))

  layout.den.eggs.filter(egg => not has_arm(layout, egg))
}

fn has_arm(layout: Layout, egg: Square) -> Bool {
  claim result == is_touched(layout, egg)

  layout.routes.any(route => route.any(square => square.touches(egg)))
}

pub fn are_all_safe(layout: Layout) -> Bool {
  claim result == is_won(layout)

  survey(layout).all(cluster => cluster.is_safe())
}
