import ./fixtures { cove, den_of, layout_of }

// (has_arm, has_water) for each cluster.
fn care(layout: Layout) -> List<(Bool, Bool)> {
  survey(layout).map(cluster => (cluster.has_arm, cluster.has_water))
}

test "clusters are neglected until an arm touches a side" {
  expect care(Layout.new(cove())) == [(false, true), (false, true)]
  expect care(layout_of(cove(), "d4", ["c4"])) == [(false, true), (false, true)]
  expect care(layout_of(cove(), "c3", ["c5"])) == [(false, true), (true, true)]
}

test "her body doesn't tend a cluster, and it does stop water" {
  expect care(layout_of(cove(), "b3", [])) == [(false, true), (false, true)]
  expect care(layout_of(cove(), "b2", [])) == [(false, false), (false, false)]
}

test "an arm that fills a cluster's only open side smothers it" {
  layout = layout_of(cove(), "d4", ["c5", "f4 f3 f2"])
  expect care(layout) == [(true, false), (true, true)]
  expect not are_all_safe(layout)
}

test "water doesn't slip between corners, or through another cluster" {
  picture = """
    S.#.o
    .o.##
    ##o##
    """
  expect care(Layout.new(den_of(picture, []))) == [(false, false), (false, true), (false, false)]
}

test "one arm may tend several clusters, unless it blocks the entrance" {
  picture = """
    #....
    ..oo.
    ....S
    """
  den = den_of(picture, [(3, 0)])
  expect are_all_safe(layout_of(den, "a2", ["c3 d3"]))
  expect care(layout_of(den, "a2", ["c3 d3 e3"])) == [(true, false), (true, false)]
}
