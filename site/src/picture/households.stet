// Where each house is at each moment of a turn: standing, being carried, going up or afloat.
import math { pi }
import ../rules/game { Game }
import ../rules/mat { anchor }
import ../rules/round { Played, Round }
import ../rules/village { House, house_width }
import ./curves { ease, mix }
import ./figures { boat_length }
import ./layout { Layout }
import ./moorings
import ./motion { lands_at, rotted_at }
import ./stack { Ribbon }

// `middle` and `raised` are in columns. `boat` is how visible the boat that carries it is, and
// `afloat` goes from 0 on the island to 1 on the water. `mats_left` is the number that it shows.
pub data Pose {
  family: Int,
  middle: F64,
  raised: F64 = 0.0,
  size: F64 = 1.0,
  boat: F64 = 0.0,
  afloat: F64 = 0.0,
  opacity: F64 = 1.0,
  mats_left: Int? = none,
}

// These go from the back to the front, so that a boat passes behind the houses.
pub fn poses(round: Round) -> List<Pose> {
  game = round.game
  if round.last is some(played) and not round.is_settled() {
    seconds = round.since_press
    if game.has_slipped() {
      return played.outcome.displaced.map(house => leaving(house, seconds))
    }

    return moored(game) + game.houses.map(house => staying(house, played, seconds))
  }

  moored(game) + game.houses.map(house => Pose { family: house.family, middle: middle_of(house) })
}

fn moored(game: Game) -> List<Pose> {
  moorings.berths(game).map(berth => Pose {
    family: berth.boat.family,
    middle: berth.middle,
    size: 0.88 * berth.width / boat_length,
    boat: 1.0,
    afloat: 1.0,
    mats_left: berth.boat.mats_left(game.turn),
  })
}

fn middle_of(house: House) -> F64 { F64(house.left) + F64(house_width) / 2.0 }

fn staying(house: House, played: Played, seconds: F64) -> Pose {
  family = house.family
  former = played.before.houses.first_where(it => it.family == family) else return Pose {
    family,
    middle: middle_of(house),
    size: ease(seconds, rotted_at, rotted_at + 0.5),
  }

  carried = ease(seconds, lands_at, rotted_at)
  hop = if former.left == house.left { 0.0 } else { 0.6 * (carried * pi).sin() }
  Pose { family, middle: mix(middle_of(former), middle_of(house), carried), raised: hop }
}

fn leaving(house: House, seconds: F64) -> Pose {
  heading = if middle_of(house) < F64(anchor) { -1.0 } else { 1.0 }
  Pose {
    family: house.family,
    middle: middle_of(house) + motion.drifted(heading, seconds),
    boat: ease(seconds, lands_at, rotted_at),
    opacity: motion.visibility(seconds),
  }
}

// The depth of a house's floor, and for each of its posts, where it is and the depth of its foot.
pub data Footing { floor: F64, posts: List<(F64, F64)> }

// The floor is level with the highest ground under it, and posts make up the difference.
pub fn footing(layout: Layout, round: Round, ribbons: [Ribbon], pose: Pose) -> Footing {
  places = [-1.15, -0.4, 0.4, 1.15].map(offset => pose.middle + offset)
  highest = places.map(x => stack.surface(ribbons, x) + motion.dip(round, x)).min() else 0.0
  level = mix(highest, 0.0, pose.afloat)

  // A house is only lifted as far as there's room under the flag.
  lift = (pose.raised + 0.3 * pose.boat * pose.size) * layout.column / layout.layer
  floor = max(level - lift, min(level, -stack.highest))
  if pose.raised > 0.05 or pose.afloat > 0.0 { return Footing { floor, posts: [] } }

  posts =
    places.filter_map(x => stack.foothold(ribbons, x).map(foot => (x, foot + motion.dip(round, x))))
  Footing { floor, posts }
}

// The square board that has a waiting boat's number, in pixels. A last mat's glows out to `reach`.
pub data Board { x: F64, y: F64, side: F64, reach: F64 }

// It's just above the roof, and never wider than the boat.
pub fn board(layout: Layout, pose: Pose, floor: F64) -> Board {
  length = boat_length * pose.size * layout.column
  side = min(max(0.75 * layout.column, 24.0), length)
  roof = layout.y(floor) - 2.3 * pose.size * layout.column
  Board {
    x: layout.x(pose.middle),
    y: roof - 0.55 * side,
    side,
    reach: min(0.9 * side, length / 2.0),
  }
}
