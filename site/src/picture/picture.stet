// Paints one frame, from the back to the front.
import browser
import ../rules/round { Round }
import ./brush { Brush }
import ./climate { climate_of }
import ./curves { ease }
import ./debris
import ./guides
import ./motion
import ./reeds
import ./settlement
import ./sky
import ./stack { Cut, Ribbon }
import ./water

pub fn paint(brush: Brush, round: Round, has_begun: Bool) {
  brush.pen.line_cap = :round
  brush.pen.line_join = :round
  climate = climate_of(round)
  ribbons = motion.ribbons(round)
  readiness = if has_begun and round.is_sliding() {
    ease(round.seconds_sliding(), -0.04, 0.08)
  } else {
    0.0
  }

  sky.paint(brush, climate)
  water.paint_depths(brush, climate)
  settlement.paint_newcomers(brush, round)
  brush.faded(readiness, () => guides.paint_beam(brush, round.aim()))
  settlement.paint_stake(brush)
  settlement.paint_houses(brush, round, ribbons)
  paint_stack(brush, round, ribbons)
  if round.last is some(played) { debris.paint(brush, played, ribbons, round.since_press) }
  water.paint_surface(brush, climate)
  sky.paint_weather(brush, climate)
  if has_begun { guides.paint_ruler(brush) }
  brush.faded(readiness, () => {
    guides.paint_seams(brush, round, ribbons)
    guides.paint_ground(brush, round.game.island)
    paint_next_mat(brush, round)
  })
}

fn paint_stack(brush: Brush, round: Round, ribbons: [Ribbon]) {
  for index, ribbon in ribbons {
    reeds.paint(brush, ribbon, x => motion.cut(round, ribbons, index, x, brush.layout.rail()))
  }
}

fn paint_next_mat(brush: Brush, round: Round) {
  left = round.position()
  ribbon = Ribbon { seed: round.game.island.clock, left, right: left + F64(round.game.mat_width()) }

  reeds.paint(brush, ribbon, _ => Cut { depth: brush.layout.rail() })
}
