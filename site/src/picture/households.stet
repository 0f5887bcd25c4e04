// Where each house is at each moment of a turn: standing, being carried, going up or afloat.
import math { pi }
import ../rules/game { Game }
import ../rules/mat { Span, anchor }
import ../rules/round { Played, Round }
import ../rules/village { House, house_width }
import ./curves { ease, mix }
import ./figures { boat_length, house_height }
import ./layout { Layout }
import ./moorings
import ./motion { lands_at, rotted_at }
import ./stack { Ribbon }

// Every boat is where it was going by this many seconds after the press.
const rowed_at = 1.6

// A boat's number is this far above its roof, in columns.
const board_gap = 0.03

// `middle` and `raised` are in columns. `boat` is how visible the boat that carries it is, and
// `afloat` goes from 0 on the island to 1 on the water. `mats_left` is the number that it shows.
pub data Pose {
  family: Int,
  middle: F64,
  raised: F64 = 0.0,
  size: F64 = 1.0,
  boat: F64 = 0.0,
  afloat: F64 = 0.0,
  opacity: F64 = 1.0,
  mats_left: Int? = none,
}

// These go from the back to the front, so that a boat passes behind the houses that stay.
pub fn poses(round: Round) -> List<Pose> {
  if round.last is some(played) and not round.is_settled() {
    return poses_during(played, round.game, round.since_press).sorted_by(pose => pose.boat == 0.0)
  }

  at_rest(round.game)
}

fn poses_during(played: Played, game: Game, seconds: F64) -> List<Pose> {
  before = at_rest(played.before)
  lost = before.filter(pose => played.outcome.lost.any(boat => boat.family == pose.family))
  going = lost.map(pose => if pose.is_moored() {
    rowing_away(pose, seconds)
  } else {
    leaving(pose, seconds)
  })

  going + at_rest(game).map(end => {
    start = before.first_where(it => it.family == end.family) else return arriving(end, seconds)
    match (start.is_moored(), end.is_moored()) {
      (false, false) => staying(start, end, seconds)
      (false, true) => rowing_out(start, end, seconds)
      (true, true) => end.reached_from(start, ease(seconds, 0.0, rotted_at))
      (true, false) => coming_ashore(start, end, game.island.ground, seconds)
    }
  })
}

fn Pose.is_moored(self) -> Bool { @mats_left is not none }

fn Pose.reached_from(self, start: Pose, share: F64) -> Pose {
  Pose {
    ..self,
    middle: mix(start.middle, @middle, share),
    size: mix(start.size, @size, share),
    afloat: mix(start.afloat, @afloat, share),
  }
}

fn at_rest(game: Game) -> List<Pose> {
  moored(game) + game.houses.map(house => Pose { family: house.family, middle: middle_of(house) })
}

fn moored(game: Game) -> List<Pose> {
  moorings.berths(game).map(berth => Pose {
    family: berth.boat.family,
    middle: berth.middle,
    size: 0.88 * berth.width / boat_length,
    boat: 1.0,
    afloat: 1.0,
    mats_left: berth.boat.mats_left(game.turn),
  })
}

fn middle_of(house: House) -> F64 { F64(house.left) + F64(house_width) / 2.0 }

fn staying(start: Pose, end: Pose, seconds: F64) -> Pose {
  carried = ease(seconds, lands_at, rotted_at)
  hop = if start.middle == end.middle { 0.0 } else { 0.6 * (carried * pi).sin() }
  Pose { ..end.reached_from(start, carried), raised: hop }
}

// A new family's house goes up on the island, or else its boat comes on in to a berth.
fn arriving(end: Pose, seconds: F64) -> Pose {
  if not end.is_moored() {
    return Pose { ..end, size: ease(seconds, rotted_at, rotted_at + 0.5) }
  }

  rowed = ease(seconds, 0.8, rowed_at)
  Pose {
    ..end,
    middle: mix(moorings.newcomer_stop, end.middle, rowed),
    opacity: ease(seconds, 0.4, 0.8),
  }
}

fn rowing_out(start: Pose, end: Pose, seconds: F64) -> Pose {
  Pose {
    ..end.reached_from(start, ease(seconds, 0.4, rowed_at)),
    boat: ease(seconds, lands_at, rotted_at),
  }
}

// The boat rows to the shore that's nearer to the house's place, and the house is lifted out.
fn coming_ashore(start: Pose, end: Pose, ground: Span, seconds: F64) -> Pose {
  (left, right) = (F64(ground.left), F64(ground.right))
  shore = if end.middle - left < right - end.middle { left - 1.0 } else { right + 1.0 }
  rowed = Pose { ..start, middle: mix(start.middle, shore, ease(seconds, 0.0, 1.0)) }
  lifted = ease(seconds, 1.0, rowed_at)
  Pose {
    ..end.reached_from(rowed, lifted),
    raised: 0.6 * (lifted * pi).sin(),
    boat: 1.0 - ease(seconds, 1.0, 1.25),
  }
}

fn rowing_away(start: Pose, seconds: F64) -> Pose {
  gone = ease(seconds, lands_at, motion.gone_at)
  Pose {
    ..start,
    middle: start.middle + 1.2 * heading(start) * gone,
    raised: 0.8 * gone,
    size: start.size * mix(1.0, 0.3, gone),
    opacity: motion.visibility(seconds),
    mats_left: none,
  }
}

// When the island slips its stake, its houses go off with it.
fn leaving(start: Pose, seconds: F64) -> Pose {
  Pose {
    ..start,
    middle: start.middle + motion.drifted(heading(start), seconds),
    boat: ease(seconds, lands_at, rotted_at),
    opacity: motion.visibility(seconds),
  }
}

fn heading(pose: Pose) -> F64 {
  if pose.middle < F64(anchor) { -1.0 } else { 1.0 }
}

// The depth of a house's floor, and for each of its posts, where it is and the depth of its foot.
pub data Footing { floor: F64, posts: List<(F64, F64)> }

// The floor is level with the highest ground under it, and posts make up the difference.
pub fn footing(layout: Layout, round: Round, ribbons: [Ribbon], pose: Pose) -> Footing {
  places = [-1.15, -0.4, 0.4, 1.15].map(offset => pose.middle + offset)
  highest = places.map(x => stack.surface(ribbons, x) + motion.dip(round, x)).min() else 0.0
  level = mix(highest, 0.0, pose.afloat)

  // A house is only lifted as far as there's room under the flag.
  lift = (pose.raised + 0.3 * pose.boat * pose.size) * layout.column / layout.layer
  floor = max(level - lift, min(level, -stack.highest))
  if pose.raised > 0.05 or pose.afloat > 0.0 { return Footing { floor, posts: [] } }

  posts =
    places.filter_map(x => stack.foothold(ribbons, x).map(foot => (x, foot + motion.dip(round, x))))
  Footing { floor, posts }
}

// The square board that has a waiting boat's number, in pixels. A last mat's glows out to `reach`.
pub data Board { x: F64, y: F64, side: F64, reach: F64 }

// It's just above the roof, and never wider than the boat.
pub fn board(layout: Layout, pose: Pose, floor: F64) -> Board {
  length = boat_length * pose.size * layout.column
  side = min(max(0.75 * layout.column, 24.0), length)
  roof = layout.y(floor) - (house_height + board_gap) * pose.size * layout.column
  Board {
    x: layout.x(pose.middle),
    y: roof - 0.55 * side,
    side,
    reach: min(0.9 * side, length / 2.0),
  }
}
