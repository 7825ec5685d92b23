import ./fixtures { at, cove }

test "a refusal says what is in the way" {
  expect refusal(cove(), :not_water(at("e3"))) == "There is rock on e3."
  expect refusal(cove(), :not_water(at("g2"))) == "There are eggs on g2. Lay the arm beside them."
  expect refusal(cove(), :not_water(at("i2"))) == "i2 is outside the den."
  expect refusal(cove(), :taken(at("c4"), 0)) == "Arm 1 already lies on c4."
  expect refusal(cove(), :too_long(4, 3)) == "That takes 4 squares, and this arm's length is 3."
  expect refusal(cove(), :too_bent(1, 0)) == "That takes 1 bend, and this arm's limit is 0."
}
