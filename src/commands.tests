import ./fixtures { at, squares }
import ./view

test "each command" {
  expect parse("sit e4") == :sit(at("e4"))
  expect parse("arm 2 h4 h6") == :lay(1, squares("h4 h6"))
  expect parse("grow 2 h6 j6") == :grow(1, squares("h6 j6"))
  expect parse("trim 2 h6") == :trim(1, at("h6"))
  expect parse("trim 2") == :trim(1, none)
  expect parse("lift 1") == :lift(0)
  expect parse("swap 1 4") == :swap(0, 3)
  expect parse("reach") == :reach(none)
  expect parse("reach 2") == :reach(1)
  expect parse("spots") == :spots
  expect parse("new") == :new(none, none)
  expect parse(each("new large 7", "new 7 large")) == :new(:large, 7)
  expect parse("new 4294967295") == :new(none, 4294967295)
  expect parse(each("quit", "q", "exit")) == :quit
}

test "case, commas, spaces and the word arm don't matter" {
  expect parse(each("  ARM 2 H4,H6 ", "2\th4, h6")) == :lay(1, squares("h4 h6"))
  expect parse(each("", " \t", ",")) is none
}

test "a mistake names the command that it's in" {
  expect parse(each("sit", "sit z9", "sit a1 a2")) fails :bad_sit
  expect parse(each("arm", "arm 1", "1", "arm 0 a1", "arm -1 a1", "1 a1 x")) fails :bad_arm
  expect parse(each("lift", "lift 0", "lift 1 2", "lift 99999999999999999999")) fails :bad_lift
  expect parse(each("new huge", "new 1 2", "new small large", "new 4294967296")) fails :bad_new
  expect parse(each("swim", "undo 2", "é")) fails :unknown
}

test "a mistake in grow, trim, reach or spots names that command" {
  expect parse(each("grow", "grow 1", "grow a1", "grow 0 a1", "grow 1 a1 x")) fails :bad_grow
  expect parse(each("trim", "trim a1", "trim 0", "trim 1 x", "trim 1 a1 a2")) fails :bad_trim
  expect parse(each("reach 0", "reach a1", "reach 1 2")) fails :bad_reach
  expect parse("spots 2") fails :bad_spots
}

test "swap needs exactly two arms' numbers" {
  line = each("swap", "swap 1", "swap 0 1", "swap 1 0", "swap -1 2", "swap 1 f4", "swap 1 2 3")
  expect parse(line) fails :bad_swap
}

test "a move is read as the arm and the squares that were typed" (
  arm: u8,
  first: Square,
  rest: List<Square>,
) {
  waypoints = [first] + rest
  number = Int(arm) + 1
  expect parse("sit {first}") == :sit(first)
  expect parse("grow {number} {view.names(waypoints)}") == :grow(arm, waypoints)
  expect parse("trim {number} {first}") == :trim(arm, first)
  expect parse("lift {number}") == :lift(arm)
  expect parse("{each("arm ", "")}{number} {view.names(waypoints)}") == :lay(arm, waypoints)
}
