import random
import ./den { Den }
import ./layout { Layout }
import ./water

fn open_sea(entrance: Square) -> Den {
  Den { width: max_side, height: max_side, entrance, rock: Set(), eggs: [], arms: [] }
}

test "an Area acts like a list of squares" (these: List<Square>, those: List<Square>) {
  first = Area.of(these)
  second = Area.of(those)
  expect first.overlaps(second) == those.any(square => these.has(square))
  expect first.has_all(second) == those.all(square => these.has(square))
  for square in open_sea(Square { column: 0, row: 0 }).squares() {
    expect first.union(second).has(square) == (these.has(square) or those.has(square))
    expect first.without(second).has(square) == (these.has(square) and not those.has(square))
    expect first.neighbors().has(square) == these.any(other => other.touches(square))
  }
}

test "its flood agrees with the proved one" (seed: u32, entrance: Square) {
  var rng = random.new(seed), den = open_sea(entrance)
  den.rock = Set.of(rng.sample(den.squares(), 95))
  fast = Area.of(den.squares().filter(square => den.is_water(square))).joined_to(entrance)
  expect fast == Area.of(water.fresh_squares(Layout.new(den)).keys())
}
