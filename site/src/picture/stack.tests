import ../rules/mat { columns }

fn ribbon(left: F64, right: F64) -> Ribbon { Ribbon { seed: 0, left, right } }

test "a stack floats with three fifths of it under water" {
  stack = [ribbon(5.0, 15.0), ribbon(10.0, 20.0)]
  expect underside(stack, 12.5).is_near(1.2, 0.001) and surface(stack, 12.5).is_near(-0.8, 0.001)
  expect underside(stack, 7.5).is_near(0.6, 0.001) and surface(stack, 2.5) == 0.0
}

test "in each column a newer mat is drawn above an older one" (ends: List<(u8, u8)>) {
  stack = ends.map(((left, width)) => ribbon(F64(left % 20), F64(left % 20 + 4 + width % 6)))
  for column in 0..columns {
    x = F64(column) + 0.5
    var below = 1000.0
    for index, it in stack {
      if not (it.left < x < it.right) { continue }
      expect depth_of(stack, index, x) < below - 0.9
      below = depth_of(stack, index, x)
    }
  }
}
