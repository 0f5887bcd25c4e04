// Paints what people have put on the lake: the houses, the mooring stake and the boats.
import browser
import ../rules/mat { anchor }
import ../rules/round { Round, short_settling }
import ../rules/seasons { turns_left, turns_per_season }
import ./brush { Brush }
import ./curves { ease, mix }
import ./figures { timber }
import ./households { Board, Footing, Pose }
import ./moorings { newcomer_stop }
import ./stack { Ribbon }
import ./water

const wiphala = ["#ffffff", "#ffd92e", "#ff8a1f", "#e23b32", "#8d4fe0", "#2f7df0", "#2fae4b"]

pub fn paint_houses(brush: Brush, round: Round, ribbons: [Ribbon]) {
  for pose in households.poses(round) {
    footing = households.footing(brush.layout, round, ribbons, pose)
    brush.faded(pose.opacity, () => paint_house(brush, pose, footing))
  }
}

fn paint_house(brush: Brush, pose: Pose, footing: Footing) {
  layout = brush.layout
  floor = layout.y(footing.floor)
  brush.faded(pose.size - pose.boat, () => {
    for (x, foot) in footing.posts {
      brush.line(
        [(layout.x(x), floor), (layout.x(x), layout.y(foot))],
        timber,
        layout.column * 0.08,
      )
    }
  })

  if pose.mats_left is some(mats_left) {
    board = households.board(layout, pose, footing.floor)
    brush.faded(pose.afloat, () => paint_board(brush, board, floor, mats_left))
  }

  brush.at(layout.x(pose.middle), floor, layout.column * pose.size, () => {
    figures.paint_house(brush, pose.family)
    brush.faded(pose.boat, () => {
      brush.at(0.0, 0.15, 1.0, () => figures.paint_boat(brush))

      // The oar only swings while the boat is moving, along the shore or away from it.
      figures.paint_oar(brush, (2.5 * pose.middle + 24.0 * pose.raised).sin())
    })
  })
}

// A last mat's board is white on red, and throbs.
fn paint_board(brush: Brush, board: Board, floor: F64, mats_left: Int) {
  Board { x, y, side, reach } = board
  pen = brush.pen
  is_last = mats_left == 1
  brush.line([(x, y), (x, floor)], timber, side * 0.07)
  if is_last {
    glow = reach * (0.92 + 0.08 * (brush.time * 7.0).cos())
    brush.oval(x, y, glow, glow, "rgb(255 61 31 / 0.5)")
  }

  pen.begin_path()
  pen.round_rect(x - side * 0.46, y - side * 0.46, side * 0.92, side * 0.92, side * 0.16)
  pen.fill_style = if is_last { "#c81e0f" } else { "#fff6dc" }
  pen.fill()
  brush.stroke(if is_last { "white" } else { timber }, side * 0.07)
  pen.font = "800 {(side * 0.76).round()}px system-ui, sans-serif"
  pen.text_align = :center
  pen.fill_style = if is_last { "white" } else { "#0b2238" }
  pen.fill_text("{mats_left}", x, y + side * 0.27)
}

pub fn paint_stake(brush: Brush) {
  layout = brush.layout
  x = layout.x(F64(anchor) + 0.5)
  top = layout.flag()
  foot = water.bed_at(brush, x)
  brush.line([(x, top), (x, layout.waterline)], timber, layout.column * 0.08)
  brush.line([(x, layout.waterline), (x, foot)], "#4a3320", max(layout.column * 0.22, 5.0))
  brush.line(
    [(x - 1.0, layout.waterline), (x - 1.0, foot)],
    "#8a6a45",
    max(layout.column * 0.06, 1.0),
  )
  brush.at(x, foot, layout.unit(), () => {
    brush.oval(-0.35, 0.0, 0.42, 0.24, "#1f3a4c")
    brush.oval(0.3, 0.03, 0.5, 0.3, "#28475a")
  })

  brush.at(x, top, layout.flag_square(), () => paint_flag(brush))
}

fn paint_flag(brush: Brush) {
  for across in 0..7 {
    flutter = 0.09 * F64(across) * (brush.time * 4.0 - F64(across) * 0.8).sin()
    for down in 0..7 {
      brush.pen.fill_style = wiphala[(down - across).floor_mod(7)]
      brush.pen.fill_rect(F64(across) + 0.4, F64(down) + flutter, 1.1, 1.1)
    }
  }
}

// A family that's on its way comes nearer with each turn, until it has a house or a berth.
pub fn paint_newcomers(brush: Brush, round: Round) {
  played = round.last else return paint_approach(brush, round, 1.0)
  match played.outcome.arrival {
    :settled(family) | :waiting(family) if not round.is_settled() => {
      brush.faded(
        1.0 - ease(round.since_press, 0.4, 0.9),
        () => paint_travelers(brush, family, 1.0),
      )
    }
    else => paint_approach(brush, round, ease(round.since_press, 0.0, short_settling))
  }
}

fn paint_approach(brush: Brush, round: Round, share_of_turn: F64) {
  game = round.game
  if game.is_over() or not game.expects_family() { return }
  turns = F64(turns_per_season - turns_left(game.turn)) + share_of_turn
  paint_travelers(brush, game.families_seen, turns / F64(turns_per_season))
}

fn paint_travelers(brush: Brush, family: Int, nearness: F64) {
  layout = brush.layout
  y = layout.waterline - layout.unit() * mix(0.85, 0.3, nearness) + (brush.time * 1.8).sin()
  brush.faded(ease(nearness, 0.0, 0.2), () => {
    brush.at(
      layout.x(mix(24.6, newcomer_stop, nearness)),
      y,
      layout.column * mix(0.3, 0.75, nearness),
      () => { figures.paint_travelers(brush, family) },
    )
  })
}
