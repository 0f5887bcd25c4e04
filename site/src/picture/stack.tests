import ../rules/mat { columns }

fn ribbon(left: F64, right: F64) -> Ribbon { Ribbon { seed: 0, left, right } }

test "a stack floats with three fifths of it under water" {
  stack = [ribbon(5.0, 15.0), ribbon(10.0, 20.0)]
  expect underside(stack, 12.5).is_near(1.2, 0.001) and surface(stack, 12.5).is_near(-0.8, 0.001)
  expect underside(stack, 7.5).is_near(0.6, 0.001) and surface(stack, 2.5) == 0.0
}

test "in each column a newer mat is drawn above an older one" (ends: List<(u8, u8)>) {
  stack = ends.map(((left, width)) => ribbon(F64(left % 20), F64(left % 20 + 4 + width % 6)))
  for column in 0..columns {
    x = F64(column) + 0.5
    step = 0.9 * min(6.9 / F64(stack.count(it => it.left < x < it.right)), 1.0)
    var below = 1000.0
    for index, it in stack {
      if not (it.left < x < it.right) { continue }
      expect depth_of(stack, index, x) < below - step
      below = depth_of(stack, index, x)
    }
  }
}

test "a stack of any height fits between the same two depths, with its mats edge to edge" {
  count = each(7, 12, 100)
  stack = List.filled(count, ribbon(10.0, 15.0))
  expect (surface(stack, 12.5), underside(stack, 12.5)) == (-2.2, 4.7)
  half = squeeze(stack, 12.5) / 2.0
  expect (depth_of(stack, 0, 12.5) + half).is_near(4.7, 0.001)
  expect (depth_of(stack, count - 1, 12.5) - half).is_near(-2.2, 0.001)
}
