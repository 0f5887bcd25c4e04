// Paints one frame, from the back to the front.
import browser
import ../round { Round }
import ./brush { Brush }
import ./reeds
import ./stack { Ribbon }

pub fn paint(brush: Brush, round: Round) {
  layout = brush.layout
  brush.pen.line_cap = :round
  brush.pen.line_join = :round
  brush.band(0.0, layout.waterline, "#3d8fd6", "#d8ecf3")
  brush.band(layout.waterline, layout.height, "#2a86a8", "#0a2c48")

  island = round.game.island
  ribbons = island.mats.map(mat => stack.ribbon_of(mat, island))
  for index, ribbon in ribbons {
    reeds.paint(brush, ribbon, ribbon.bulk, x => stack.depth_of(ribbons, index, x))
  }

  if round.is_sliding() { paint_next_mat(brush, round) }
}

fn paint_next_mat(brush: Brush, round: Round) {
  left = round.position()
  ribbon = Ribbon { seed: round.game.island.clock, left, right: left + F64(round.game.mat_width()) }
  reeds.paint(brush, ribbon, 1.0, _ => brush.layout.rail())
}
