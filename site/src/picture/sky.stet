// Everything above the waterline and behind the island, and the weather in front of it.
import browser
import ./brush { Brush }
import ./climate { Climate }
import ./color { hex, white }
import ./curves { mix, ramp, scatter }

pub fn paint(brush: Brush, climate: Climate) {
  layout = brush.layout
  horizon = layout.waterline - layout.unit() * 0.95
  middle = (horizon * 0.55).round()
  brush.band(0.0, middle + 1.0, climate.zenith.css(), climate.sky.css())
  brush.band(middle, horizon + 1.0, climate.sky.css(), climate.horizon.css())
  paint_sun(brush, climate)
  paint_clouds(brush, climate)
  brush.at(layout.width / 2.0, horizon, layout.unit(), () => {
    reach = layout.width / 2.0 / layout.unit() + 1.0
    paint_peaks(brush, climate, reach)
    paint_hills(brush, climate, reach)
  })

  paint_far_water(brush, climate, horizon)
}

fn paint_sun(brush: Brush, climate: Climate) {
  layout = brush.layout
  brush.at(layout.width * 0.84, layout.waterline * 0.42, layout.unit(), () => {
    for (radius, opacity) in [(1.7, 0.07), (1.15, 0.12), (0.68, 0.95)] {
      brush.oval(0.0, 0.0, radius, radius, hex(0xfff4cf).css(opacity: opacity * climate.sun))
    }
  })
}

fn paint_clouds(brush: Brush, climate: Climate) {
  layout = brush.layout
  color = white.toward(climate.zenith, 0.1 + 0.55 * climate.rain)
  for cloud in 0..9 {
    size = layout.unit() * mix(0.5, 1.1, scatter(cloud, 1))
    across = F64(cloud) * 0.382 + brush.time * mix(0.002, 0.006, scatter(cloud, 2))
    x = mix(-3.0 * size, layout.width + 3.0 * size, across.floor_mod(1.0))
    y = layout.waterline * mix(0.2, 0.6, scatter(cloud, 3))
    brush.at(x, y, size, () => {
      brush.pen.begin_path()
      brush.pen.round_rect(-2.2, -0.45, 4.4, 0.45, 0.25)
      for (middle, radius) in [(-1.0, 0.62), (0.0, 0.95), (1.05, 0.7)] {
        brush.pen.move_to(middle, -0.2)
        brush.pen.arc(middle, -0.2, radius, 3.1416, 0)
      }

      brush.pen.fill_style =
        color.css(opacity: 0.5 * ramp(climate.cloud * 9.0 - F64(cloud), 0.0, 1.0))
      brush.pen.fill()
    })
  }
}

// The Cordillera Real, with each peak's shaded side and its snow.
fn paint_peaks(brush: Brush, climate: Climate, reach: F64) {
  rock = climate.sky.toward(climate.zenith, 0.3).toward(climate.horizon, 0.3)
  count = (reach / 1.9).to_int_clamped(1, 40) + 1
  for peak in -count..=count {
    x = F64(peak) * 1.9 + scatter(peak, 4)
    height = mix(1.0, 2.5, scatter(peak, 5))
    brush.at(x, 0.0, height, () => {
      brush.shape([(-1.5, 0.0), (-0.42, -0.68), (0.0, -1.0), (0.45, -0.66), (1.5, 0.0)], rock.css())
      brush.shape(
        [
          (-0.42, -0.68), (0.0, -1.0), (0.45, -0.66), (0.24, -0.7), (0.12, -0.58), (-0.05, -0.72),
          (-0.24, -0.6),
        ],
        climate.horizon.toward(white, 0.6).css(),
      )
      brush.shape(
        [(0.0, -1.0), (0.45, -0.66), (1.5, 0.0), (0.35, 0.0), (-0.05, -0.72)],
        climate.zenith.css(opacity: 0.13),
      )
    })
  }
}

fn paint_hills(brush: Brush, climate: Climate, reach: F64) {
  for (phase, height, haze) in [(1.0, 0.5, 0.5), (4.0, 0.24, 0.25)] {
    ridge = List.filled_by(81, step => {
      x = mix(-reach, reach, F64(step) / 80.0)
      (x, -height * (1.0 + 0.6 * (x * 0.42 + phase).sin() + 0.25 * (x * 1.1 + 2.0 * phase).sin()))
    })

    brush.shape(
      ridge + [(reach, 0.05), (-reach, 0.05)],
      climate.hills.toward(climate.horizon, haze).css(),
    )
  }
}

fn paint_far_water(brush: Brush, climate: Climate, horizon: F64) {
  layout = brush.layout
  far = climate.water.toward(climate.horizon, 0.62)
  brush.band(horizon, layout.waterline + 1.0, far.css(), climate.water.toward(far, 0.4).css())
  for glint in 0..40 {
    nearness = scatter(glint, 6)
    x = layout.width * scatter(glint, 7) + 6.0 * (brush.time * 0.5 + F64(glint)).sin()
    y = mix(horizon + 3.0, layout.waterline - 4.0, nearness)
    shine = white.css(opacity: 0.2 + 0.18 * (brush.time * 1.3 + F64(glint) * 2.0).sin())
    brush.line([(x, y), (x + layout.unit() * mix(0.15, 0.7, nearness), y)], shine, 1.3)
  }
}

pub fn paint_weather(brush: Brush, climate: Climate) {
  brush.faded(climate.rain, () => paint_rain(brush))
  brush.faded(climate.wind, () => paint_gusts(brush))
}

fn paint_rain(brush: Brush) {
  layout = brush.layout
  length = layout.unit() * 0.4
  brush.pen.begin_path()
  for drop in 0..(layout.width / 9.0).to_int_clamped(0, 300) {
    fallen = (scatter(drop, 8) + brush.time * mix(1.0, 1.6, scatter(drop, 9))).floor_mod(1.0)
    y = fallen * layout.waterline
    x = (scatter(drop, 10) * layout.width + y * 0.2).floor_mod(layout.width)
    brush.pen.move_to(x - length * 0.2, y - length)
    brush.pen.line_to(x, y)
  }

  brush.stroke("rgb(220 235 245 / 0.4)", 1.1)
}

fn paint_gusts(brush: Brush) {
  layout = brush.layout
  for gust in 0..10 {
    across = (scatter(gust, 11) + brush.time * mix(0.25, 0.45, scatter(gust, 12))).floor_mod(1.0)
    x = mix(-4.0 * layout.unit(), layout.width, across)
    brush.at(x, layout.waterline * mix(0.2, 0.9, scatter(gust, 13)), layout.unit(), () => {
      brush.pen.begin_path()
      brush.pen.move_to(0, 0)
      brush.pen.bezier_curve_to(1.0, -0.25, 1.6, 0.25, 2.8, 0.0)
      brush.pen.bezier_curve_to(3.4, -0.15, 3.2, -0.55, 2.9, -0.35)
      brush.stroke("rgb(255 255 255 / 0.4)", 0.03)
    })
  }
}
