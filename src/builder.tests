import ./solver

test "every den has its full count of arms and clusters, inside a wall with one gap" {
  size = each(DenSize.all)
  var rng = random.new(each(0..20))
  den = build(size, edit rng).den
  expect den.arms.size == size.arms
  expect den.eggs.size == size.clusters and Set.of(den.eggs).size == size.clusters
  expect not den.eggs.any(egg => den.rock.has(egg))
  wall = den.squares().filter(square => {
    [0, den.width - 1].has(square.column) or [0, den.height - 1].has(square.row)
  })

  expect wall.filter(square => not den.rock.has(square)) == [den.entrance]
}

test "the solver can finish each den from the spot that it was built around" {
  var rng = random.new(each(0..20))
  var layout = build(each(DenSize.all), edit rng)
  layout.sit(layout.spot else panic("she isn't seated"))
  expect not eggs.are_all_safe(layout)
  expect solver.finish(layout) is not none
}
