// Paints one frame, from the back to the front.
import browser
import ../round { Round }
import ./brush { Brush }
import ./climate { climate_of }
import ./reeds
import ./sky
import ./stack { Ribbon }
import ./water

pub fn paint(brush: Brush, round: Round) {
  brush.pen.line_cap = :round
  brush.pen.line_join = :round
  climate = climate_of(round)
  sky.paint(brush, climate)
  water.paint_depths(brush, climate)

  island = round.game.island
  ribbons = island.mats.map(mat => stack.ribbon_of(mat, island))
  for index, ribbon in ribbons {
    reeds.paint(brush, ribbon, ribbon.bulk, x => stack.depth_of(ribbons, index, x))
  }

  water.paint_surface(brush, climate)
  sky.paint_weather(brush, climate)
  if round.is_sliding() { paint_next_mat(brush, round) }
}

fn paint_next_mat(brush: Brush, round: Round) {
  left = round.position()
  ribbon = Ribbon { seed: round.game.island.clock, left, right: left + F64(round.game.mat_width()) }
  reeds.paint(brush, ribbon, 1.0, _ => brush.layout.rail())
}
