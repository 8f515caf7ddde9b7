test "larger numbers come first, and -0 ties with 0" {
  falling = [F64.infinity(), 1e289, 2.0, 1.0, 1e-308, 5e-324, 0.0]
  for at in 1..falling.size { expect descending(falling[at - 1]) < descending(falling[at]) }
  expect descending(-0.0) == descending(0.0)
}
