fn ends_of(spans: [(Edge, Edge)]) -> (Int, Int) {
  span = anchored_span(spans.map(((left, right)) => Mat { span: Span { left, right }, laid_at: 0 }))
  (span.left, span.right)
}

test "one shared column is enough to bind two mats" {
  expect ends_of([(10, 15), (14, 19), (6, 11)]) == (6, 19)
}

test "mats that only touch end to end aren't bound" {
  expect ends_of([(10, 15), (15, 19), (6, 10)]) == (10, 15)
}

test "a chain holds whatever order its mats were laid in, out to the lake's edges" {
  expect ends_of([(20, 25), (0, 7), (15, 21), (6, 13), (12, 16)]) == (0, 25)
}

test "with no mat on the stake, nothing is anchored" {
  expect ends_of([(5, 12), (13, 20)]) == (12, 12)
  expect ends_of([]) == (12, 12)
}
