// Draws the den, and reports on the arms and the eggs.
import ./eggs { Cluster }
import ./grid { Direction, Spot, Square, column_letter }
import ./layout { Layout, count_bends, previous_square }
import ./water

pub const legend = """
  ███ rock   SEA entrance   ~ fresh water   . stale water
  (o) neglected eggs   (x) smothered eggs   (@) safe eggs
  """

pub table Mark | tile: Str {
  passage      | "***"
  in_reach     | " + "
}

pub fn describe(layout: Layout, marked: [Square] = [], mark: Mark = :passage) -> Text {
  "{picture(layout, marked, mark)}\n{arm_table(layout)}\n{egg_report(eggs.survey(layout))}"
}

pub fn names(squares: [Square]) -> Text { squares.map(square => "{square}").join(" ") }

fn picture(layout: Layout, marked: [Square], mark: Mark) -> Text {
  den = layout.den
  var tiles = draw_tiles(layout)
  for square in marked { tiles[square] = mark.tile }
  var text = "  "
  for column in 0..den.width { text += "  {column_letter(column)}" }
  for row in 0..den.height {
    number = "{row + 1}"
    text += "\n{number.pad_start(2)} "
    for column in 0..den.width { text += tiles[Square { column, row }] }
    text += " {number}"
  }

  text
}

// Three characters for each square. Later layers cover earlier ones.
fn draw_tiles(layout: Layout) -> Map<Square, Text> {
  var tiles = Map<Square, Text>()
  for square in layout.den.squares() { tiles[square] = " . " }
  for square in layout.den.rock { tiles[square] = "███" }
  for square in water.fresh_squares(layout) { tiles[square] = " ~ " }
  tiles[layout.den.entrance] = "SEA"
  for cluster in eggs.survey(layout) {
    tiles[cluster.square] = egg_tile(cluster.has_arm, cluster.has_water)
  }

  if layout.spot is some(spot) {
    for index, square in spot.squares() { tiles[square] = mother_tiles[index] }
    for arm, route in layout.routes {
      for index, square in route { tiles[square] = arm_tile(spot, arm, route, index) }
    }
  }

  tiles
}

const mother_tiles: List<Text> = ["╭──", "──╮", "╰─•", "•─╯"]

table egg_tile(has_arm: Bool, has_water: Bool) -> Str {
  _     | false => "(x)"
  false | true  => "(o)"
  true  | true  => "(@)"
}

// An arm is a line, with its number at the tip.
fn arm_tile(spot: Spot, arm: Size, route: [Square], index: Size) -> Text {
  next = route.get(index + 1)
  joins = Direction.all.filter(direction => {
    route[index].step(direction) is some(square)
      and (square == previous_square(spot, route, index) or square == next)
  })

  middle: Text = if next is none {
    "{arm + 1}"
  } else {
    joint(joins.has(:north), joins.has(:south), joins.has(:east))
  }

  left = if joins.has(:west) { "━" } else { " " }
  right = if joins.has(:east) { "━" } else { " " }
  "{left}{middle}{right}"
}

// A joint has two ends, so these three say whether one of them is west.
table joint(north: Bool, south: Bool, east: Bool) -> Str {
  true  | true  | _     => "┃"
  false | false | _     => "━"
  true  | false | true  => "┗"
  true  | false | false => "┛"
  false | true  | true  => "┏"
  false | true  | false => "┓"
}

fn arm_table(layout: Layout) -> Text {
  var numbers = "Arm   ", lengths = "Length", bends = "Bends "
  for arm, limits in layout.den.arms {
    route = layout.routes[arm]
    used_bends = if layout.spot is some(spot) { count_bends(spot, route) } else { 0 }
    numbers += "{arm + 1}".pad_start(6)
    lengths += "{route.size}/{limits.length}".pad_start(6)
    bends += "{used_bends}/{limits.bends}".pad_start(6)
  }

  "{numbers}\n{lengths}\n{bends}"
}

fn egg_report(clusters: [Cluster]) -> Text {
  neglected = clusters.filter(cluster => not cluster.has_arm).map(cluster => cluster.square)
  smothered = clusters.filter(cluster => not cluster.has_water).map(cluster => cluster.square)
  var text = "Safe: {clusters.count(cluster => cluster.is_safe())} of {clusters.size}"
  if not neglected.is_empty() { text += "\nNeglected (no arm): {names(neglected)}" }
  if not smothered.is_empty() { text += "\nSmothered (no fresh water): {names(smothered)}" }
  text
}
