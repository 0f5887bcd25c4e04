// Where the waiting boats lie, which is in the open water on each side of the island. There's
// always some, since the more families wait, the narrower the island is. Lengths are in columns.
import ../rules/boats { Boat }
import ../rules/game { Game }
import ../rules/mat { columns }

// Every window shows at least this much water beyond the lake's columns.
const margin = 0.5

// A family that's on its way comes in to here, and needs this much water on each side.
pub const newcomer_stop = 23.4
const newcomer_reach = 1.6

// Boats crowd down to a snug berth before any of them goes around to the island's other side.
const widest = 3.2
const snug = 2.4

pub data Berth { boat: Boat, middle: F64, width: F64 }

// The boats line up from the lake's edges, which leaves the water by the island for the next mat.
pub fn berths(game: Game) -> List<Berth> {
  ground = game.island.ground
  start = -margin
  end = if game.expects_family() { newcomer_stop - newcomer_reach } else { F64(columns) + margin }
  water = (F64(ground.left) - start, end - F64(ground.right))

  boats = game.boats.sorted_by(boat => boat.from)
  from_left = boats.count(boat => 2 * boat.from + 1 < ground.left + ground.right)
  splits =
    List.filled_by(boats.size + 1, count => (count, berth_width(water, count, boats.size - count)))
  (on_left, width) =
    splits.min_by(it => (-min(it.1, snug), (it.0 - from_left).abs())) else panic("no splits")

  List.filled_by(boats.size, i => Berth {
    boat: boats[i],
    middle: if i < on_left {
      start + (F64(i) + 0.5) * width
    } else {
      end - (F64(boats.size - i) - 0.5) * width
    },
    width,
  })
}

fn berth_width(water: (F64, F64), on_left: Int, on_right: Int) -> F64 {
  min(share(water.0, on_left), share(water.1, on_right))
}

fn share(water: F64, boats: Int) -> F64 {
  if boats == 0 { widest } else { min(water / F64(boats), widest) }
}
