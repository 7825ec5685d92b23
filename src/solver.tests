import ./fixtures { cove, den_of, layout_of, squares }
import ./model

test "a cluster with one free side can't have both an arm and water" {
  layout = layout_of(cove(), "d4", [])
  expect finish(layout) is none
  expect finish_carelessly(layout) is some(careless)
    and eggs.survey(careless).all(cluster => cluster.has_arm)
}

test "nothing can be laid before she sits" { expect finish(Layout.new(cove())) is none }

test "it lays arms around the passage to avoid" {
  picture = """
    ....o.
    ......
    #####S
    """
  layout = layout_of(den_of(picture, [(3, 0)]), "a1", [])
  expect finish(layout)?.routes == [squares("c1 d1")]
  expect finish(layout, avoiding: squares("d1"))?.routes == [squares("c2 d2 e2")]
  expect finish(layout, avoiding: squares("c1 d1"))?.routes == [squares("c2 d2 e2")]

  // An arm may lie on a part of it.
  expect finish(layout, avoiding: squares("d1 d2"))?.routes == [squares("c1 d1")]

  short_armed = layout_of(den_of(picture, [(2, 0)]), "a1", [])
  expect finish(short_armed, avoiding: squares(each("c1", "d1", "c1 d1"))) is none
}

test "it finds a solution exactly when trying everything does" {
  var solvable = 0
  for seed in 0..300 {
    layout = model.tiny_layout(seed)
    solutions = model.every_solution(layout)
    if finish(layout) is some(finished) {
      expect solutions.has(finished)
      solvable += 1
    } else {
      expect solutions.is_empty()
    }
  }

  // Both answers have to be common, or this would show little.
  expect 60 <= solvable <= 240
}

test "it makes a laid arm longer, within what is left of its length and its bends" {
  picture = """
    ......
    ....o.
    S.....
    """
  expect finish(layout_of(den_of(picture, [(3, 0)]), "a1", ["c1"]))?.routes == [squares("c1 d1 e1")]
  expect finish(layout_of(den_of(picture, [(2, 0)]), "a1", ["c1"])) is none
  expect finish(layout_of(den_of(picture, [(3, 2)]), "a1", ["c1 c2"]))?.routes
    == [squares("c1 c2 d2")]
  expect finish(layout_of(den_of(picture, [(3, 1)]), "a1", ["c1 c2"])) is none
}
