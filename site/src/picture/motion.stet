// Where the mats are at each moment of a turn. The rules have already settled the turn, so this
// only works out how far along it looks, from the time since the press.
import ../rules/mat { Mat, anchor }
import ../rules/round { Played, Round, long_settling }
import ./curves { ease, mix, ramp }
import ./stack { Cut, Ribbon, ribbon_of }

// These are in seconds from the press.
pub const lands_at = 0.16
pub const rotted_at = 0.62
pub const gone_at = long_settling

// How far a section has drifted when it fades from sight, in columns.
const drift_reach = 3.5

// The mats to draw, from the lowest up.
pub fn ribbons(round: Round) -> List<Ribbon> {
  // For as long as a mat is sliding, the painter is given every mat, in order and with its mark.
  spec mats = round.game.island.mats
  claim if round.is_sliding() {
    result.size == mats.size
      and every i in 0..mats.size { stack.shows(result[i], mats[i], round.game.island) }
  }

  island = round.game.island
  if round.last is some(played) and not round.is_settled() {
    return ribbons_during(played, round.since_press)
  }

  island.mats.map(mat => ribbon_of(mat, island))
}

fn ribbons_during(played: Played, seconds: F64) -> List<Ribbon> {
  change = played.outcome.change
  island = played.before.island
  (island.mats + [change.laid]).map(mat => {
    var ribbon = ribbon_of(mat, island)
    if mat == change.laid { fall(edit ribbon, played.released_at, seconds) }
    if change.rotted.has(mat) { rot(edit ribbon, seconds) }
    if change.drifted.has(mat) { drift(edit ribbon, mat, seconds) }
    ribbon
  })
}

fn fall(edit ribbon: Ribbon, released_at: F64, seconds: F64) {
  fallen = ramp(seconds, 0.0, lands_at)
  ribbon.shift(mix(released_at - ribbon.left, 0.0, fallen))
  ribbon.lift = 1.0 - fallen * fallen
  ribbon.bulk = ease(seconds, lands_at - 0.06, lands_at + 0.06)
}

fn rot(edit ribbon: Ribbon, seconds: F64) {
  ribbon.bulk = 1.0 - ease(seconds, lands_at + 0.08, rotted_at)
  ribbon.opacity = ribbon.bulk
}

fn drift(edit ribbon: Ribbon, mat: Mat, seconds: F64) {
  ribbon.shift(drifted(if mat.span.left > anchor { 1.0 } else { -1.0 }, seconds))
  ribbon.opacity = visibility(seconds)
}

// How far something that's adrift has gone, where `heading` is -1 for left and 1 for right.
pub fn drifted(heading: F64, seconds: F64) -> F64 {
  heading * drift_reach * ramp(seconds, rotted_at - 0.15, gone_at).pow(1.6)
}

pub fn visibility(seconds: F64) -> F64 { 1.0 - ramp(seconds, gone_at - 0.4, gone_at) }

// How one of the round's ribbons is drawn at `x`, where `rail` is the depth that a mat falls from.
pub fn cut(round: Round, stacked: [Ribbon], index: Int, x: F64, rail: F64) -> Cut {
  ribbon = stacked[index]
  resting = stack.depth_of(stacked, index, x) + dip(round, x)

  // A mat thins as it rots, but is at its full thickness while it falls.
  thickness = stack.squeeze(stacked, x) * (if ribbon.is_marked { ribbon.bulk } else { 1.0 })
  Cut { depth: mix(resting, rail, ribbon.lift), thickness: mix(thickness, 1.0, ribbon.lift) }
}

// How far the mat's landing has pushed the island down at `x`, in layers.
pub fn dip(round: Round, x: F64) -> F64 {
  span = round.last?.outcome.change.laid.span else return 0.0
  since = round.since_press - lands_at
  if not (0.0 < since < 1.5) { return 0.0 }

  distance = (x - F64(span.left + span.right) / 2.0) / 5.0
  0.4 * (since * 13.0).sin() * (-4.5 * since - distance * distance).exp()
}
