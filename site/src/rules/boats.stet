// The families that have no room, and queue in their boats for some.
import ./mat { Span }
import ./village { House, are_apart, room_on, stand_on }

// A family waits through this many mats.
pub const patience = 3

// `since` is how many mats had been laid when the wait began, and `from` is the column that the
// boat set out from.
pub data Boat { family: Int, since: Size, from: Int }

// How many more mats it will wait through, once `turn` of them have been laid.
pub fn Boat.mats_left(self, turn: Size) -> Int { @since + patience - turn }

// Boats for the families of these houses, in the order that the families came to the lake.
pub fn launch(houses: [House], turn: Size) -> List<Boat> {
  houses
    .map(house => Boat { family: house.family, since: turn, from: house.left + 1 })
    .sorted_by(boat => boat.family)
}

// Houses families from the front of the queue while there's room, and returns their boats.
pub fn land(edit queue: List<Boat>, edit houses: List<House>, ground: Span) -> List<Boat> {
  proved require are_apart(houses) and stand_on(houses, ground)

  var landed = List<Boat>()
  while not queue.is_empty() and houses.size < room_on(ground) {
    boat = queue.remove(0)
    _ = village.welcome(edit houses, boat.family, ground)
    landed.push(boat)
  }

  landed
}

// Takes out those who have nothing more to wait for, which with no island is everyone.
pub fn give_up(edit queue: List<Boat>, turn: Size, has_slipped: Bool) -> List<Boat> {
  lost = queue.filter(boat => has_slipped or boat.mats_left(turn) == 0)
  queue = queue.filter(boat => not (has_slipped or boat.mats_left(turn) == 0))
  lost
}
