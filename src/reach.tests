import ./builder { DenSize }
import ./fixtures { cove, layout_of, squares }
import ./model { every_extension, every_solution, tiny_layout }
import ./puzzle { Puzzle }
import ./solver

test "an arm goes on from its tip, with the length and the bends that it has left" {
  expect squares_for(layout_of(cove(), "b2", ["", "d2 e2"]), 1) == squares("f2 f3 f4")
  expect squares_for(layout_of(cove(), "b2", ["", "d3 d4"]), 1) == squares("d5")
  expect squares_for(layout_of(cove(), "b2", ["d2 e2"]), 0).is_empty()
}

test "a curled arm starts at any side, and may cover the entrance but not another arm" {
  expect squares_for(layout_of(cove(), "b2", ["", "d2", "c4"]), 0) == squares("a2 d3 b4")
}

fn check_squares(layout: Layout) {
  for arm, laid in layout.routes {
    extensions = every_extension(layout, arm)
    expect squares_for(layout, arm) == layout.den.squares().filter(square => {
      not laid.has(square) and extensions.any(longer => longer.routes[arm].has(square))
    })
  }
}

test "the squares in reach are those that trying every step finds" {
  for seed in 0..300 { check_squares(tiny_layout(seed)) }
}

fn has_lost_water(later: Layout, layout: Layout) -> Bool {
  watered = eggs.survey(layout).filter(cluster => cluster.has_water).map(cluster => cluster.square)
  eggs.survey(later).any(cluster => watered.has(cluster.square) and not cluster.has_water)
}

fn slow_prospects(layout: Layout) -> List<Prospect> {
  var found = List<Prospect>()
  for index, cluster in eggs.survey(layout) {
    if cluster.has_arm { continue }
    var options = List<ArmOption>()
    for arm in 0..layout.routes.size {
      ways = every_extension(layout, arm).filter(later => eggs.survey(later)[index].has_arm)
      must_smother = ways.all(later => has_lost_water(later, layout))
      if not ways.is_empty() { options.push(ArmOption { arm, must_smother }) }
    }

    found.push(Prospect { egg: cluster.square, options })
  }

  found
}

test "the list is the one that trying every step gives, and none means that there is no win" {
  var kinds = Set<Text>()
  for seed in 0..300 {
    layout = tiny_layout(seed)
    found = prospects(layout)
    expect found == slow_prospects(layout)
    if found.any(prospect => prospect.options.is_empty()) {
      expect every_solution(layout).is_empty()
      kinds.add("none")
    }

    for option in found.flat_map(prospect => prospect.options) {
      kinds.add(if option.must_smother { "smothers" } else { "harmless" })
    }
  }

  expect kinds.size == 3
}

test "in real dens, reach agrees with trying every step as the arms are cut short" {
  var layout = Puzzle.new(each(DenSize.small, DenSize.medium), 7).solution
  for arm, route in copy layout.routes {
    if arm % 2 == 0 { layout.lift(arm) } else { layout.lay(arm, route[..route.size / 2]) }
    expect prospects(layout) == slow_prospects(layout)
    check_squares(layout)
  }
}

test "the spots are those where trying every step gets to each cluster" {
  var listed = 0
  for seed in 0..100 {
    layout = tiny_layout(seed)
    expected = layout.openings()
      .filter(opening => slow_prospects(opening).all(prospect => not prospect.options.is_empty()))
      .filter_map(opening => opening.spot)
    expect Set.of(spots(layout)) == Set.of(expected) and spots(layout).size == expected.size
    listed += expected.size
  }

  expect listed > 0
}

test "in real dens, each spot that can win is listed" {
  solution = Puzzle.new(each(DenSize.all), u32(each(0..2))).solution
  listed = spots(solution)
  for spot in solution.openings().filter_map(opening => solver.finish(opening)?.spot) {
    expect listed.has(spot)
  }
}
