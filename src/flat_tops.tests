import ./sounds { rounded }

// The first step is 1, so a fall is sharp if it's more than 8.
fn is_flat(steps: [Int]) -> Bool {
  has_flat_top(([0, 1] + steps).map(step => F64(step) / 32768.0))
}

test is_flat {
  [50, 50, 50, 41]             => true
  [50, 50, 50, 42]             => false
  [-50, -50, -50, -41]         => true
  [50, 50, 0]                  => false
  [50, 50, 50]                 => false
  [50, 50, 50, 0, 51]          => false
  [20000, 20000, 20000, 19979] => true
  [20000, 20000, 20000, 19981] => false
}

test "silence before a strike isn't a flat top" {
  expect not has_flat_top([0.0, 0.0, 0.0, 0.0, 0.5, 0.499])
}

test "silence after a thump that only goes one way isn't a flat top" {
  lasting = each(1.0, 20.0, 80.0)
  thump = rounded(List.filled_by(1000, at => 0.5 * (-F64(at) / lasting).exp()))
  expect not has_flat_top(thump)
}
