// The lake in cross section: its depths behind the island, and its surface in front.
import browser
import ./brush { Brush }
import ./climate { Climate }
import ./color { hex, white }
import ./curves { mix, scatter }

const deep = hex(0x061a2c)

pub fn paint_depths(brush: Brush, climate: Climate) {
  layout = brush.layout
  brush.band(
    layout.waterline,
    layout.height,
    climate.water.css(),
    climate.water.toward(deep, 0.85).css(),
  )
  paint_light(brush, climate)
  for fish in 0..12 { paint_fish(brush, climate, fish) }

  paint_bed(brush, climate)
}

fn paint_light(brush: Brush, climate: Climate) {
  layout = brush.layout
  fade = brush.pen.create_linear_gradient(0, layout.waterline, 0, layout.height)
  fade.add_color_stop(0, white.css(opacity: 0.03 + 0.07 * climate.sun))
  fade.add_color_stop(0.8, white.css(opacity: 0.0))
  brush.pen.fill_style = fade
  for ray in 0..8 {
    x = layout.width * (F64(ray) + scatter(ray, 20)) / 7.5
    width = layout.unit() * mix(0.3, 1.0, scatter(ray, 21))
    foot = x - layout.unit() * (2.2 + 0.4 * (brush.time * 0.3 + F64(ray)).sin())
    brush.trace([
      (x, layout.waterline),
      (x + width, layout.waterline),
      (foot + 2.0 * width, layout.height),
      (foot, layout.height),
    ])
    brush.pen.fill()
  }
}

fn paint_fish(brush: Brush, climate: Climate, fish: Int) {
  layout = brush.layout
  heading = if fish % 3 == 0 { -1.0 } else { 1.0 }
  across = scatter(fish, 22) + heading * brush.time * mix(0.006, 0.018, scatter(fish, 23))
  x = mix(-40.0, layout.width + 40.0, across.floor_mod(1.0))
  y = mix(layout.waterline, layout.height, mix(0.25, 0.8, scatter(fish, 24)))
  color = climate.water.toward(deep, 0.7).css(opacity: 0.6)
  wag = 0.15 * (brush.time * 6.0 + F64(fish)).sin()
  brush.at(x, y, heading * layout.unit() * mix(0.14, 0.26, scatter(fish, 25)), () => {
    brush.oval(0.0, 0.0, 1.0, 0.36, color)
    brush.shape([(-0.95, 0.0), (-1.6, wag - 0.45), (-1.6, wag + 0.45)], color)
  })
}

pub fn bed_at(brush: Brush, x: F64) -> F64 {
  layout = brush.layout
  along = (x - layout.width / 2.0) / layout.unit()
  layout.height - layout.unit() * (0.5 + 0.16 * (along * 0.5).sin() + 0.07 * (along * 1.3).cos())
}

fn paint_bed(brush: Brush, climate: Climate) {
  layout = brush.layout
  weed = climate.water.toward(hex(0x0b3b34), 0.85).css()
  for stem in 0..44 {
    x = layout.width * scatter(stem / 4, 26) + F64(stem % 4) * layout.unit() * 0.13
    height = mix(0.6, 1.7, scatter(stem, 27))
    sway = 0.25 * (brush.time * 0.8 + F64(stem)).sin()
    brush.at(x, bed_at(brush, x) + 2.0, layout.unit(), () => {
      brush.pen.begin_path()
      brush.pen.move_to(0, 0)
      brush.pen.quadratic_curve_to(-sway * 0.6, -height / 2.0, sway, -height)
      brush.stroke(weed, 0.07)
    })
  }

  bed = across_window(brush, x => bed_at(brush, x))
  brush.shape(bed + [(layout.width, layout.height), (0.0, layout.height)], deep.css())
}

// A thin wash of water over whatever is below the surface, with the waves along its top.
pub fn paint_surface(brush: Brush, climate: Climate) {
  layout = brush.layout
  swell = layout.unit() * (0.03 + 0.05 * climate.wind)
  waves = across_window(brush, x => {
    along = x / layout.unit()
    layout.waterline
      + swell * ((along * 1.7 - brush.time * 1.6).sin() + 0.5 * (along * 3.1 + brush.time).sin())
  })

  brush.shape(
    waves + [(layout.width, layout.height), (0.0, layout.height)],
    climate.water.css(opacity: 0.16),
  )
  brush.line(waves, white.css(opacity: 0.45), 1.5)
}

fn across_window(brush: Brush, height: fn(F64) -> F64) -> List<(F64, F64)> {
  List.filled_by(121, step => {
    x = brush.layout.width * F64(step) / 120.0
    (x, height(x))
  })
}
