import ./samples { line_of }

// 6 an hour reach a machine that sends a quarter of its input round again, so 8 enter it.
fn one_loop() -> Network {
  line_of(1, [(0, 1, "6"), (1, 1, "1/4"), (1, 2, "1/2"), (1, 3, "1/4")])
}

fn flows_of(parts: [u64], scale: u64) -> Flows {
  Flows { parts: parts.map(part => Nat.from_u64(part)), scale: Nat.from_u64(scale) }
}

test "accepts the steady flow, at any scale" {
  expect one_loop().accepts(flows_of([6, 2, 4, 2], 1))
  expect one_loop().accepts(flows_of([60, 20, 40, 20], 10))
}

test "refuses flows that aren't steady" {
  expect not one_loop().accepts(flows_of([12, 3, 6, 3], 2))  // This is only the first pass.
  expect not one_loop().accepts(flows_of([6, 2, 3, 3], 1))   // The split is wrong.
  expect not one_loop().accepts(flows_of([3, 1, 2, 1], 1))   // The feed is wrong.
  expect not one_loop().accepts(flows_of([0, 0, 0, 0], 0))
  expect not one_loop().accepts(flows_of([6, 2, 4], 1))
}

test "refuses a machine that loses material" {
  expect not line_of(1, [(0, 1, "6"), (1, 2, "1/2")]).accepts(flows_of([6, 3], 1))
}
