// What the player aims by: where the mat would land, the weak seams, and the ground at risk.
import browser
import ../rules/island { Island }
import ../rules/mat { Span, columns }
import ../rules/round { Round }
import ../rules/warnings
import ./brush { Brush }
import ./figures { timber }
import ./layout { risk_label_width }
import ./stack { Ribbon }

const red = "#f0402a"
const green = "#12a150"
const amber = "#ffc53d"

// This goes behind the island, so that it ends where the mats begin.
pub fn paint_beam(brush: Brush, aim: Span) {
  layout = brush.layout
  (left, right) = (layout.x(F64(aim.left)), layout.x(F64(aim.right)))
  (top, bottom) = (layout.y(layout.rail() + 0.5), layout.waterline)
  brush.shape(
    [(left, top), (right, top), (right, bottom), (left, bottom)],
    "rgb(255 255 255 / 0.2)",
  )
  for x in [left, right] {
    brush.line([(x, top), (x, bottom)], "rgb(255 255 255 / 0.55)", 1.0)
  }
}

pub fn paint_seams(brush: Brush, round: Round, ribbons: [Ribbon]) {
  aim = round.aim()
  island = round.game.island
  for seam in island.ground.left + 1..island.ground.right {
    is_covered = aim.crosses(seam)
    foot = stack.underside(ribbons, F64(seam))
    match round.game.hold_of(seam) {
      :parting => paint_parting(brush, seam, foot, is_covered)
      :fraying => paint_fraying(brush, seam, foot, is_covered)
      :sound => continue
    }
  }
}

fn paint_parting(brush: Brush, seam: Int, foot: F64, is_covered: Bool) {
  color = if is_covered { green } else { red }
  paint_plumb_line(brush, seam, foot, color, max(brush.layout.column * 0.06, 1.6))
  at_sign(brush, seam, () => {
    brush.oval(0.0, 0.0, 1.0, 1.0, color)
    brush.stroke("white", 0.16)
    if is_covered {
      brush.line([(-0.45, 0.05), (-0.12, 0.4), (0.45, -0.35)], "white", 0.24)
    } else {
      brush.line([(0.0, -0.5), (0.0, 0.08)], "white", 0.26)
      brush.oval(0.0, 0.5, 0.16, 0.16, "white")
    }
  })
}

fn paint_fraying(brush: Brush, seam: Int, foot: F64, is_covered: Bool) {
  color = if is_covered { "#8be08a" } else { amber }
  brush.faded(0.8, () => paint_plumb_line(brush, seam, foot, color, 1.2))
  at_sign(brush, seam, () => {
    brush.shape([(0.0, -0.7), (0.6, 0.0), (0.0, 0.7), (-0.6, 0.0)], color)
    brush.pen.close_path()
    brush.stroke(timber, 0.12)
  })
}

fn at_sign(brush: Brush, seam: Int, paint: fn()) {
  (x, y) = brush.layout.sign(seam)
  brush.at(x, y, brush.layout.sign_size(), () => paint())
}

fn paint_plumb_line(brush: Brush, seam: Int, foot: F64, color: Str, width: F64) {
  (x, top) = brush.layout.sign(seam)
  brush.pen.set_line_dash([width * 2.5, width * 2.5])
  brush.line([(x, top), (x, brush.layout.y(foot))], color, width)
  brush.pen.set_line_dash([0.0, 0.0])
}

// The ruler has a faint bar for each column of the lake.
pub fn paint_ruler(brush: Brush) {
  for column in 0..columns { paint_bar(brush, column, "rgb(255 255 255 / 0.16)", 2.0) }
}

// The island's bars are pale if they're safe this turn, and red and thick if they aren't.
pub fn paint_ground(brush: Brush, island: Island) {
  safe = warnings.safe_ground(island)
  for column in island.ground.left..island.ground.right {
    (color, width) = if safe.covers(column) { ("#dff3e4", 4.0) } else { (red, 7.0) }
    paint_bar(brush, column, color, width)
  }

  for stretch in warnings.stretches_at_risk(island) { paint_risk(brush, stretch) }
}

fn paint_bar(brush: Brush, column: Int, color: Str, width: F64) {
  layout = brush.layout
  y = layout.ruler()
  brush.line([(layout.x(F64(column)) + 4.5, y), (layout.x(F64(column + 1)) - 4.5, y)], color, width)
}

fn paint_risk(brush: Brush, stretch: Span) {
  brush.pen.font = "600 13px system-ui, sans-serif"
  brush.pen.text_align = :center
  brush.pen.fill_style = "#ffd2c7"
  (x, y) = brush.layout.risk_label(stretch)
  brush.pen.fill_text("at risk", x, y, risk_label_width)
}
