fn village() -> List<House> {
  [House { family: 0, left: 6 }, House { family: 1, left: 11 }, House { family: 2, left: 16 }]
}

fn plots(houses: [House]) -> List<(Int, Int)> { houses.map(house => (house.family, house.left)) }

test "houses stay where they are while their ground does" {
  var houses = village()
  expect resettle(edit houses, Span { left: 2, right: 19 }).is_empty()
  expect houses == village()
}

test "houses crowd together before anyone leaves" {
  var houses = village()
  expect resettle(edit houses, Span { left: 6, right: 15 }).is_empty()
  expect plots(houses) == [(0, 6), (1, 9), (2, 12)]
}

test "the family that leaves is the one on the side that was lost" {
  var houses = village()
  expect plots(resettle(edit houses, Span { left: 6, right: 14 })) == [(2, 16)]
  houses = village()
  expect plots(resettle(edit houses, Span { left: 11, right: 19 })) == [(0, 6)]
  expect plots(houses) == [(1, 11), (2, 16)]
}

test "with no ground, everyone leaves" {
  var houses = village()
  expect resettle(edit houses, Span { left: 12, right: 12 }).size == 3
}

test "a new family builds at the end with more free ground, and its neighbors make way" {
  var houses = village()
  expect welcome(edit houses, 3, Span { left: 5, right: 19 })
  expect plots(houses) == [(3, 5), (0, 8), (1, 11), (2, 16)]
  expect not welcome(edit houses, 4, Span { left: 5, right: 19 })
  expect welcome(edit houses, 4, Span { left: 5, right: 24 })
  expect plots(houses).last() == (4, 21)
}
