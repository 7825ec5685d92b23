import ./fixtures { at, cove, layout_of, spot_at, squares }
import ./model

fn refusal(take layout: Layout, arm: Size, route: Str) -> Refusal? {
  layout.lay(arm, squares(route)) catch reason { return reason }
  none
}

fn after_swap(take layout: Layout, first: Size, second: Size) -> Layout? {
  layout.swap(first, second) catch _ { return none }
  layout
}

test "she has to sit, where there is room, before she lays an arm" {
  var layout = Layout.new(cove())
  expect layout.sit(spot_at(each("a1", "d2", "b4", "h6", "k9"))) fails :no_room
  expect refusal(layout, 0, "d2") == :not_seated
}

test "each broken rule has its own refusal" {
  layout = layout_of(cove(), "b2", ["c4 c5"])
  expect refusal(layout, 3, "d2") == :no_such_arm
  expect refusal(layout, 1, "e2") == :gap(at("e2"))
  expect refusal(layout, 1, "d4") == :gap(at("d4"))
  expect refusal(layout, 1, "d3 e4") == :gap(at("e4"))
  expect refusal(layout, 1, "d3 e3") == :not_water(at("e3"))
  expect refusal(layout, 1, "b4 b5") == :not_water(at("b5"))
  expect refusal(layout, 2, "d2 d3 c3") == :under_mother(at("c3"))
  expect refusal(layout, 2, "d3 d4 d5 e5 e4 d4") == :crosses_itself(at("d4"))
  expect refusal(layout, 1, "b4 c4 d4") == :taken(at("c4"), 0)
  expect refusal(layout, 0, "d2 e2 f2") == :over_limit(:too_long(3, 2))
  expect refusal(layout, 1, "d3 d4 e4") == :over_limit(:too_bent(2, 1))
}

test "an arm may use all of its length and bends" {
  expect refusal(layout_of(cove(), "b2", []), 1, "d2 e2 f2 f3 f4") is none
}

test "a turn on the square at her side is a bend" {
  expect count_bends(spot_at("b2"), squares("d2 e2")) == 0
  expect count_bends(spot_at("b2"), squares("d2 d3")) == 1
}

test "an arm may be laid again over its own squares, and lifting it frees them" {
  var layout = layout_of(cove(), "b2", ["d2"])
  layout.lay(0, squares("d2 e2"))
  expect layout.arm_at(at("e2")) == 0
  layout.lift(0)
  expect refusal(layout, 1, "d2 e2") is none
}

test "a swap checks both arms, and the lower one first whichever is named first" {
  den = Den { ..cove(), arms: [Arm { length: 2, bends: 1 }, Arm { length: 3, bends: 0 }] }
  (first, second) = each((0, 1), (1, 0))
  var neither_fits = layout_of(den, "b2", ["c4 d4", "d2 e2 f2"])
  too_long = Misfit { holder: 1, taker: 0, excess: :too_long(3, 2) }
  expect neither_fits.swap(first, second) fails :misfit(too_long)
  var only_lower_fits = layout_of(den, "b2", ["c4 d4", "d2 e2"])
  too_bent = Misfit { holder: 0, taker: 1, excess: :too_bent(1, 0) }
  expect only_lower_fits.swap(first, second) fails :misfit(too_bent)
}

test "a swap does what lifting both arms and laying them again would" {
  start = model.tiny_layout(each(0..20))
  for layout in model.every_extension(start, 0).flat_map(laid => model.every_extension(laid, 1)) {
    for (first, second) in [(0, 1), (1, 0), (0, 2), (2, 1), (1, 1), (0, 3)] {
      expect after_swap(layout, first, second) == model.swap_by_hand(layout, first, second)
    }
  }
}

test "moving her curls up every arm" {
  var layout = layout_of(cove(), "b2", ["d2", "c4"])
  layout.sit(spot_at("d4"))
  expect layout.routes.all(route => route.is_empty())
}
