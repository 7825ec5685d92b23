import ./fixtures { cove, layout_of, squares }
import ./model { every_extension, tiny_layout }

test "an arm goes on from its tip, with the length and the bends that it has left" {
  expect squares_for(layout_of(cove(), "b2", ["", "d2 e2"]), 1) == squares("f2 f3 f4")
  expect squares_for(layout_of(cove(), "b2", ["", "d3 d4"]), 1) == squares("d5")
  expect squares_for(layout_of(cove(), "b2", ["d2 e2"]), 0).is_empty()
}

test "a curled arm starts at any side, and may cover the entrance but not another arm" {
  expect squares_for(layout_of(cove(), "b2", ["", "d2", "c4"]), 0) == squares("a2 d3 b4")
}

fn check_squares(layout: Layout) {
  for arm, laid in layout.routes {
    extensions = every_extension(layout, arm)
    expect squares_for(layout, arm) == layout.den.squares().filter(square => {
      not laid.has(square) and extensions.any(longer => longer.routes[arm].has(square))
    })
  }
}

test "the squares in reach are those that trying every step finds" {
  for seed in 0..300 { check_squares(tiny_layout(seed)) }
}
