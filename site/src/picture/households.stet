// Where each house is at each moment of a turn: standing, being carried, going up or leaving.
import math { pi }
import ../rules/round { Played, Round }
import ../rules/village { House, house_width }
import ./curves { ease, mix }
import ./layout { Layout }
import ./motion { lands_at, rotted_at }
import ./stack { Ribbon }

// `middle` and `raised` are in columns. `boat` is how visible the boat that carries it off is.
pub data Pose {
  family: Int,
  middle: F64,
  raised: F64 = 0.0,
  size: F64 = 1.0,
  boat: F64 = 0.0,
  opacity: F64 = 1.0,
}

pub fn poses(round: Round) -> List<Pose> {
  houses = round.game.houses
  if round.last is some(played) and not round.is_settled() {
    ground = round.game.island.ground
    center = F64(ground.left + ground.right) / 2.0
    return houses.map(house => staying(house, played, round.since_press))
      + played.outcome.displaced.map(house => leaving(house, center, round.since_press))
  }

  houses.map(house => Pose { family: house.family, middle: middle_of(house) })
}

fn middle_of(house: House) -> F64 { F64(house.left) + F64(house_width) / 2.0 }

fn staying(house: House, played: Played, seconds: F64) -> Pose {
  family = house.family
  former = played.before.houses.first_where(it => it.family == family) else return Pose {
    family,
    middle: middle_of(house),
    size: ease(seconds, rotted_at, rotted_at + 0.5),
  }

  carried = ease(seconds, lands_at, rotted_at)
  hop = if former.left == house.left { 0.0 } else { 0.6 * (carried * pi).sin() }
  Pose { family, middle: mix(middle_of(former), middle_of(house), carried), raised: hop }
}

fn leaving(house: House, center: F64, seconds: F64) -> Pose {
  heading = if middle_of(house) < center { -1.0 } else { 1.0 }
  Pose {
    family: house.family,
    middle: middle_of(house) + motion.drifted(heading, seconds),
    boat: ease(seconds, lands_at, rotted_at),
    opacity: motion.visibility(seconds),
  }
}

// The depth of a house's floor, and for each of its posts, where it is and the depth of its foot.
pub data Footing { floor: F64, posts: List<(F64, F64)> }

// The floor is level with the highest ground under it, and posts make up the difference.
pub fn footing(layout: Layout, round: Round, ribbons: [Ribbon], pose: Pose) -> Footing {
  places = [-1.15, -0.4, 0.4, 1.15].map(offset => pose.middle + offset)
  level = places.map(x => stack.surface(ribbons, x) + motion.dip(round, x)).min() else 0.0

  // A house is only lifted as far as there's room under the flag.
  lift = (pose.raised + 0.3 * pose.boat) * layout.column / layout.layer
  floor = max(level - lift, min(level, -stack.highest))
  if pose.raised > 0.05 { return Footing { floor, posts: [] } }

  posts =
    places.filter_map(x => stack.foothold(ribbons, x).map(foot => (x, foot + motion.dip(round, x))))
  Footing { floor, posts }
}
