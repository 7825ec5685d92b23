import ./fixtures { cove, layout_of, squares }

test "an arm that never leaves her body is refused" {
  expect traced(layout_of(cove(), "b2", []), 0, squares("c2")) fails Refusal.under_mother(_)
}
