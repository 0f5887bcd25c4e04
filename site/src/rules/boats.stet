// The families that have no room, and queue in their boats for some.
import ./island { Island }
import ./mat { Span, columns }
import ./village { House, are_apart, homes_of, room_on, stand_on }

// A family waits through this many mats.
pub const patience = 3

// `since` is how many mats had been laid when the wait began, and `from` is the column that the
// boat set out from.
pub data Boat { family: Int, since: Size, from: Int }

// How many more mats it will wait through, once `turn` of them have been laid.
pub fn Boat.mats_left(self, turn: Size) -> Int { @since + patience - turn }

// It has waited longer, or just as long and came to the lake first.
pub spec fn goes_before(boat: Boat, other: Boat) -> Bool {
  boat.since < other.since or (boat.since == other.since and boat.family <= other.family)
}

pub spec fn is_in_order(queue: [Boat]) -> Bool {
  every later in 0..queue.size {
    every earlier in 0..later { goes_before(queue[earlier], queue[later]) }
  }
}

pub spec fn all_go_before(front: [Boat], back: [Boat]) -> Bool {
  every boat in front {
    every other in back { goes_before(boat, other) }
  }
}

// How many of these boats are this family's.
pub spec fn boats_of(family: Int, queue: [Boat]) -> Int {
  claim (result > 0) == any boat in queue { boat.family == family }

  queue.count(boat => boat.family == family)
}

// How many of the families that were on their last mat in this turn have one of these houses.
pub fn housed_in_time(queue: [Boat], turn: Size, houses: [House]) -> Int {
  claim result == queue.count(boat => turn - boat.since == 2 and homes_of(boat.family, houses) > 0)

  queue.count(boat => boat.mats_left(turn) == 1 and houses.any(it => it.family == boat.family))
}

// The houses that no longer fit, as they stood, and the boats that came ashore or were lost.
pub data Moves { displaced: List<House>, ashore: List<Boat>, lost: List<Boat> }

// What a mat does to the families that are already here, where `island` is as the mat left it.
pub fn settle(
  edit queue: List<Boat>,
  edit houses: List<House>,
  island: Island,
  turn: Size,
) -> Moves {
  proved require are_apart(houses) and is_in_order(queue) and houses.size + queue.size <= 8
  proved require village.are_on_lake(houses)
  proved require every boat in queue { 1 <= turn - boat.since <= 3 }
  proved require every family: Int { homes_of(family, houses) + boats_of(family, queue) <= 1 }
  claim are_apart(houses) and stand_on(houses, island.ground) and is_in_order(queue)
  claim houses.size + queue.size + result.lost.size == old houses.size + old queue.size
  claim (queue.is_empty() and result.lost.is_empty()) or houses.size >= room_on(island.ground)
  claim every house in result.displaced { old houses.has(house) }
  claim if stand_on(old houses, island.ground) { result.displaced.is_empty() }
  claim every family: Int {
    homes_of(family, houses) + homes_of(family, result.displaced)
      == homes_of(family, old houses) + boats_of(family, result.ashore)
  }

  claim every family: Int {
    boats_of(family, queue) + boats_of(family, result.ashore) + boats_of(family, result.lost)
      == boats_of(family, old queue) + homes_of(family, result.displaced)
  }

  claim every boat in queue { 0 <= turn - boat.since < 3 }
  claim every boat in queue {
    old queue.has(boat) or (boat.since == turn and boats_of(boat.family, old queue) == 0)
  }

  claim every boat in result.ashore { boat.since < turn }
  claim all_go_before(result.ashore, queue) and all_go_before(result.ashore, result.lost)
  claim if island.has_slipped() {
    houses.is_empty() and queue.is_empty()
  } else {
    every boat in result.lost { old queue.has(boat) and turn - boat.since == 3 }
  }

  displaced = village.resettle(edit houses, island.ground)
  launched = launch(displaced, turn)
  queue.extend(launched)
  spec everyone = queue
  prove every family: Int {
    boats_of(family, everyone) == boats_of(family, old queue) + homes_of(family, displaced)
  }

  ashore = land(edit queue, edit houses, island.ground)
  lost = lose_overdue(edit queue, turn, island.has_slipped())
  Moves { displaced, ashore, lost }
}

pub type Arrival = nobody | settled(family: Int) | waiting(family: Int)

// A new family moves in if there's room, and otherwise joins the back of the queue.
pub fn receive(
  edit queue: List<Boat>,
  edit houses: List<House>,
  family: Int,
  ground: Span,
  turn: Size,
) -> Arrival {
  proved require are_apart(houses) and stand_on(houses, ground)
  claim are_apart(houses) and stand_on(houses, ground)
  claim if old houses.size < room_on(ground) {
    result == :settled(family) and queue == old queue and houses.size == old houses.size + 1
  } else {
    result == :waiting(family)
      and houses == old houses
      and queue == old queue + [Boat { family, since: turn, from: columns }]
  }

  claim every other: Int {
    homes_of(other, houses)
      == homes_of(other, old houses) + (if result == :settled(other) { 1 } else { 0 })
  }

  if village.welcome(edit houses, family, ground) { return :settled(family) }

  queue.push(Boat { family, since: turn, from: columns })
  :waiting(family)
}

// Boats for the families of these houses, in the order that the families came to the lake.
fn launch(houses: [House], turn: Size) -> List<Boat> {
  claim result.size == houses.size and is_in_order(result)
  claim every boat in result { boat.since == turn }
  claim every family: Int { boats_of(family, result) == homes_of(family, houses) }

  houses
    .map(house => Boat { family: house.family, since: turn, from: house.left + 1 })
    .sorted_by(boat => boat.family)
}

// Houses families from the front of the queue while there's room, and returns their boats.
fn land(edit queue: List<Boat>, edit houses: List<House>, ground: Span) -> List<Boat> {
  proved require are_apart(houses) and stand_on(houses, ground)
  claim are_apart(houses) and stand_on(houses, ground)
  claim result + queue == old queue and houses.size == old houses.size + result.size
  claim queue.is_empty() or houses.size >= room_on(ground)
  claim result.is_empty() or old houses.size < room_on(ground)
  claim every family: Int {
    homes_of(family, houses) == homes_of(family, old houses) + boats_of(family, result)
  }

  var landed = List<Boat>()
  while not queue.is_empty() and houses.size < room_on(ground) {
    boat = queue.remove(0)
    _ = village.welcome(edit houses, boat.family, ground)
    landed.push(boat)
  }

  landed
}

// Takes out those who have nothing more to wait for, which with no island is everyone.
fn lose_overdue(edit queue: List<Boat>, turn: Size, has_slipped: Bool) -> List<Boat> {
  proved require is_in_order(queue)
  claim is_in_order(queue) and queue.size + result.size == old queue.size
  claim every family: Int {
    boats_of(family, queue) + boats_of(family, result) == boats_of(family, old queue)
  }

  claim every boat in queue {
    old queue.has(boat) and not has_slipped and boat.mats_left(turn) != 0
  }

  claim every boat in result {
    old queue.has(boat) and (has_slipped or boat.mats_left(turn) == 0)
  }

  lost = queue.filter(boat => has_slipped or boat.mats_left(turn) == 0)
  queue = queue.filter(boat => not (has_slipped or boat.mats_left(turn) == 0))
  lost
}
