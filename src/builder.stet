// Builds a den around an arrangement: first the mother, then her arms with eggs beside them, and
// last the rock, wherever it leaves every cluster its water.
//
// A size and a number must always give the same den (rule 8 in NOTES.md). So don't add, remove or
// reorder a draw from `rng`, or change what is drawn from, even its order. That includes the table
// and the constants below. test/same-dens.sh checks some dens of each size.
import random { Rng }
import ./area { Area }
import ./den { Arm, Den, Side }
import ./eggs
import ./grid { Spot, Square }
import ./layout { Layout, Route, count_bends }
import ./routes { all_routes }

pub table DenSize | width: Side | height: Side | arms: Size | longest_arm: Size | clusters: Size {
  small           | 11          | 9            | 4          | 6                 | 6
  medium          | 14          | 11           | 6          | 8                 | 9
  large           | 16          | 13           | 8          | 9                 | 13
}

const shortest_arm = 3

// Other spots that are kept free of rock, so that hers doesn't stand out.
const decoy_spots = 3

// How much of the water is tried as rock, before the arms are laid and after.
const boulder_percent = 8
const infill_percent = 50

// Returns a new den, with the mother and her arms as it was built around them.
pub fn build(size: DenSize, edit rng: Rng) -> Layout {
  claim eggs.is_won(result)

  loop {
    draft = try_draft(size, edit rng) else continue
    solution = draft.to_layout() catch _ { panic("a den was built around a broken rule") }
    if not eggs.are_all_safe(solution) { panic("a den was built around an unsafe cluster") }
    return solution
  }
}

// `open` is the water that holds neither the mother nor an arm.
type Draft { den: Den, spot: Spot, routes: List<Route>, open: Area }

// Returns none if the random choices leave no room for an arm or a cluster.
fn try_draft(size: DenSize, edit rng: Rng) -> Draft? {
  den = empty_cave(size, edit rng)
  spot = random_spot(size, edit rng)
  open = Area.of(den.squares().filter(square => den.is_water(square) and not spot.covers(square)))
  var draft = Draft { den, spot, routes: [], open }
  draft.add_rock(boulder_percent, edit rng)
  for _ in 0..size.arms {
    if not draft.add_random_arm(size, edit rng) { return none }
  }

  for _ in size.arms..size.clusters {
    if not draft.add_side_cluster(edit rng) { return none }
  }

  draft.add_rock(infill_percent, edit rng)
  draft.fill_sealed_pockets()
  draft
}

// Water inside a wall of rock, with one gap that isn't at a corner.
fn empty_cave(size: DenSize, edit rng: Rng) -> Den {
  last_column = size.width - 1
  last_row = size.height - 1
  column = 1 + rng.below(last_column - 1)
  row = 1 + rng.below(last_row - 1)
  gaps = [
    Square { column, row: 0 },
    Square { column, row: last_row },
    Square { column: 0, row },
    Square { column: last_column, row },
  ]

  entrance = gaps[rng.below(gaps.size)]
  var den = Den {
    width: size.width,
    height: size.height,
    entrance,
    rock: Set(),
    eggs: [],
    arms: [],
  }

  for square in den.squares() {
    is_inside = 0 < square.column < last_column and 0 < square.row < last_row
    if not is_inside and square != entrance { den.rock.add(square) }
  }

  den
}

// The more arms she uses, the farther she has to be from the walls.
fn random_spot(size: DenSize, edit rng: Rng) -> Spot {
  margin = size.arms / 2
  column = margin + rng.below(size.width - 1 - 2 * margin)
  row = margin + rng.below(size.height - 1 - 2 * margin)
  Spot { corner: Square { column, row } }
}

// Returns false if there is no room for an arm of any length.
fn Draft.add_random_arm(edit self, size: DenSize, edit rng: Rng) -> Bool {
  var lengths = List.filled_by(size.longest_arm - shortest_arm + 1, extra => shortest_arm + extra)
  rng.shuffle(edit lengths)
  for length in lengths {
    arm = Arm { length, bends: length / 4 + rng.below(2) }
    if @add_arm(arm, edit rng) { return true }
  }

  false
}

// Adds an arm that uses all of its length and bends, with a cluster that only its tip touches.
fn Draft.add_arm(edit self, arm: Arm, edit rng: Rng) -> Bool {
  var routes = all_routes(@spot, @open, [arm])
  routes.retain(route => is_stretched_out(arm, @spot, route))
  rng.shuffle(edit routes)
  for route in routes {
    tip = route.size - 1
    open = @open.without(Area.of(route))
    tended = @arm_area().union(Area.of(route[..tip])).neighbors()
    places = route[tip].neighbors().filter(egg => not tended.has(egg) and @can_nest(egg, open))
    if rng.choice(places) is some(egg) {
      @routes.push(route)
      @open = open
      @nest(egg)
      return true
    }
  }

  false
}

// An arm that winds around her would leave the others no way out, so each step has to lead away.
fn is_stretched_out(arm: Arm, spot: Spot, route: [Square]) -> Bool {
  tip = route[route.size - 1]
  spot.nearest(tip).distance(tip) == arm.length and count_bends(spot, route) == arm.bends
}

// Adds a cluster along an arm, which then has more than one to tend.
fn Draft.add_side_cluster(edit self, edit rng: Rng) -> Bool {
  beside_arms = @arm_area().neighbors()
  places = @den.squares().filter(square => {
    beside_arms.has(square)
      and not @spot.nearest(square).touches(square)
      and @can_nest(square, @open)
  })

  @nest(rng.choice(places) else return false)
  true
}

fn Draft.arm_area(self) -> Area { Area.of(@routes.flat_map(route => route)) }

// Whether a cluster could go here, in this open water, with water for it and for all the others.
fn Draft.can_nest(self, egg: Square, open: Area) -> Bool {
  open.has(egg) and open.without(Area.of([egg])).waters(Area.of(@den.eggs + [egg]), @den.entrance)
}

fn Draft.nest(edit self, egg: Square) {
  @den.eggs.push(egg)
  @open = @open.without(Area.of([egg]))
}

fn Draft.add_rock(edit self, percent: Size, edit rng: Rng) {
  decoys = rng.sample(@den.spots(), decoy_spots)
  places = @den.squares().filter(square => {
    @open.has(square) and square != @den.entrance and not decoys.any(spot => spot.covers(square))
  })

  for square in rng.sample(places, places.size * percent / 100) {
    narrowed = @open.without(Area.of([square]))
    if narrowed.waters(Area.of(@den.eggs), @den.entrance) {
      @den.rock.add(square)
      @open = narrowed
    }
  }
}

// Water that neither the sea nor an arm could ever get to would only be clutter.
fn Draft.fill_sealed_pockets(edit self) {
  water = @den.squares().filter(square => @den.is_water(square))
  reached = Area.of(water).joined_to(@den.entrance).union(Area.of(water).joined_to(@spot.corner))
  @den.rock.extend(water.filter(square => not reached.has(square)))
  @open = @open.intersection(reached)
}

// Sorts the arms and the clusters, so that their order doesn't tell which go together.
fn Draft.to_layout(self) -> Layout {
  routes = @routes.sorted_by(route => (route.size, count_bends(@spot, route)))
  arms = routes.map(route => Arm { length: route.size, bends: count_bends(@spot, route) })
  clusters = @den.eggs.sorted_by(egg => (egg.column, egg.row))
  var layout = Layout.new(Den { ..@den, arms, eggs: clusters })
  layout.sit(@spot)
  for arm, route in routes { layout.lay(arm, route) }
  layout
}
