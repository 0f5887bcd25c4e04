// The houses on top of the island. They're light, so their families carry them inward when the
// ground goes from under them, and only take to the boats when there isn't room for everyone.
import ./mat { Span, columns }

pub const house_width = 3

// `family` tells the houses apart, and `left` is the first column that this one stands on.
pub data House { family: Int, left: Int }

pub fn room_on(ground: Span) -> Int { ground.width() / house_width }

// The houses are listed from left to right, and no two share a column.
pub spec fn are_apart(houses: [House]) -> Bool {
  every i in 1..houses.size { houses[i - 1].left + house_width <= houses[i].left }
}

pub spec fn stand_on(houses: [House], ground: Span) -> Bool {
  every house in houses {
    ground.left <= house.left and house.left + house_width <= ground.right
  }
}

pub spec fn are_on_lake(houses: [House]) -> Bool {
  every house in houses { 0 <= house.left < columns }
}

// How many of these houses are this family's.
pub spec fn homes_of(family: Int, houses: [House]) -> Int {
  claim (result > 0) == any house in houses { house.family == family }

  houses.count(house => house.family == family)
}

// Fits the houses onto new ground, and returns those that there's no room for.
pub fn resettle(edit houses: List<House>, ground: Span) -> List<House> {
  proved require are_apart(houses) and are_on_lake(houses)
  claim are_apart(houses) and stand_on(houses, ground)
  claim houses.size == min(old houses.size, room_on(ground))
  claim houses.size + result.size == old houses.size

  // Each family either stays or leaves, from the house that it had.
  claim every family: Int {
    homes_of(family, houses) + homes_of(family, result) == homes_of(family, old houses)
  }

  claim every house in result { old houses.has(house) }
  claim every house in houses { homes_of(house.family, old houses) > 0 }

  // Nobody is moved unless some house has lost its ground.
  claim if stand_on(old houses, ground) { houses == old houses }

  proof standing_houses_have_room(houses, ground)

  var leaving = List<House>()
  while houses.size > room_on(ground) {
    invariant every family: Int {
      homes_of(family, houses) + homes_of(family, leaving) == homes_of(family, old houses)
    }

    last = houses.size - 1
    is_left_farther = ground.left - houses[0].left >= houses[last].left + house_width - ground.right
    leaving.push(houses.remove(if is_left_farther { 0 } else { last }))
  }

  houses = carried_onto(houses, ground)
  leaving
}

// Builds a house at whichever end has more free ground. Returns false if there's no room for it.
pub fn welcome(edit houses: List<House>, family: Int, ground: Span) -> Bool {
  proved require are_apart(houses) and stand_on(houses, ground)
  claim are_apart(houses) and stand_on(houses, ground)
  claim result == (old houses.size < room_on(ground))
  claim if result { houses.size == old houses.size + 1 } else { houses == old houses }
  claim every other: Int {
    homes_of(other, houses)
      == homes_of(other, old houses) + (if result and other == family { 1 } else { 0 })
  }

  claim every house in houses {
    house.family == family or homes_of(house.family, old houses) > 0
  }

  if houses.size >= room_on(ground) { return false }
  first = houses.first()?.left else ground.right
  end = houses.last().map(house => house.left + house_width) else ground.left
  if first - ground.left > ground.right - end {
    houses.insert(0, House { family, left: min(ground.left, first - house_width) })
  } else {
    houses.push(House { family, left: max(ground.right - house_width, end) })
  }

  houses = carried_onto(houses, ground)
  true
}

// Each house moves only as far as it must, to leave room for those on either side of it.
fn carried_onto(houses: [House], ground: Span) -> List<House> {
  proved require are_apart(houses) and houses.size <= room_on(ground)
  claim are_apart(result) and stand_on(result, ground) and result.size == houses.size
  claim every i in 0..houses.size { result[i].family == houses[i].family }
  claim every family: Int { homes_of(family, result) == homes_of(family, houses) }
  claim if stand_on(houses, ground) { result == houses }

  List.filled_by(houses.size, i => House {
    family: houses[i].family,
    left: houses[i].left.clamp(
      ground.left + i * house_width,
      ground.right - (houses.size - i) * house_width,
    ),
  })
}

proof fn standing_houses_have_room(houses: [House], ground: Span) {
  require are_apart(houses)
  claim if stand_on(houses, ground) { houses.size <= room_on(ground) }
}
