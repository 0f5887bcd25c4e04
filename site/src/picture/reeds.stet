// Paints a mat: a bundle of reeds that goes from green through straw to peat as it ages.
import browser
import ./brush { Brush }
import ./color { Color, black, hex, white }
import ./curves { mix, ramp, scatter }
import ./stack { Cut, Ribbon }

const steps_per_column = 8
const strands = 7

// The gap at each end shows a seam between two mats that only touch.
const end_gap = 0.05

const shades = [hex(0x5fae3e), hex(0xa9c24a), hex(0xe6c764), hex(0xc2924a), hex(0x7a5433)]
const alarm = hex(0xff3d1f)

// A point on the line along a mat's middle, and half of the mat's thickness there, in pixels.
data Rib { x: F64, y: F64, half: F64 }

pub fn paint(brush: Brush, ribbon: Ribbon, cut_at: fn(F64) -> Cut) {
  layout = brush.layout
  steps = ((ribbon.right - ribbon.left) * F64(steps_per_column)).to_int_clamped(1, 200)
  spine = List.filled_by(steps + 1, step => {
    x = mix(ribbon.left + end_gap, ribbon.right - end_gap, F64(step) / F64(steps))
    cut = cut_at(x)
    Rib { x: layout.x(x), y: layout.y(cut.depth), half: cut.thickness * layout.layer / 2.0 }
  })

  half = spine[steps / 2].half
  shade = if ribbon.is_marked { hex(0x47201a) } else { shade_at(ribbon.decay) }

  brush.faded(ribbon.opacity, () => {
    outline = shifted(spine, -1.0) + shifted(spine, 1.0).reversed()
    brush.shape(outline, shade.css())
    brush.pen.close_path()
    brush.stroke(shade.toward(black, 0.55).css(), 1.2)
    paint_strands(brush, spine, half, shade, ribbon.seed)
    if ribbon.is_marked { paint_mark(brush, spine, half) } else { paint_ties(brush, spine, shade) }
  })
}

fn shade_at(decay: F64) -> Color {
  place = ramp(decay, 0.1, 1.0) * F64(shades.size - 1)
  index = place.to_int_clamped(0, shades.size - 2)
  shades[index].toward(shades[index + 1], place - F64(index))
}

// `down` is -1 for the mat's top, and 1 for its underside.
fn shifted(spine: [Rib], down: F64) -> List<(F64, F64)> {
  spine.map(rib => (rib.x, rib.y + down * rib.half))
}

// Single reeds of uneven length, lighter toward the top of the bundle.
fn paint_strands(brush: Brush, spine: [Rib], half: F64, shade: Color, seed: Int) {
  for strand in 0..strands {
    across = (F64(strand) + 0.5) / F64(strands)
    start = (scatter(seed, strand) * 5.0).to_int_clamped(0, spine.size / 2)
    trim = (scatter(seed, strand + strands) * 5.0).to_int_clamped(0, spine.size / 2)
    tint = if strand % 2 == 0 {
      shade.toward(white, 0.4 - 0.36 * across)
    } else {
      shade.toward(black, 0.1 + 0.25 * across)
    }

    reed = shifted(spine[start..spine.size - trim], mix(-1.0, 1.0, across))
    brush.line(reed, tint.css(), max(half * 0.16, 0.6))
  }
}

// There's a cord in the middle of each column, so that a mat's width can be counted.
fn paint_ties(brush: Brush, spine: [Rib], shade: Color) {
  brush.pen.begin_path()
  for step in steps_per_column / 2..spine.size by steps_per_column {
    Rib { x, y, half } = spine[step]
    brush.pen.move_to(x, y - half * 0.9)
    brush.pen.quadratic_curve_to(x + half * 0.3, y, x, y + half * 0.9)
  }

  brush.stroke(shade.toward(black, 0.42).css(), max(brush.layout.column * 0.045, 1.0))
}

// A marked mat has stripes as well as its color, for eyes that can't tell red from green.
fn paint_mark(brush: Brush, spine: [Rib], half: F64) {
  glow = alarm.toward(hex(0xffa030), 0.2 + 0.2 * (brush.time * 5.0).sin()).css()
  for step in 1..spine.size - 3 by 4 {
    brush.shape(
      shifted(spine[step..step + 2], 1.0) + shifted(spine[step + 2..step + 4], -1.0).reversed(),
      glow,
    )
  }

  brush.trace(shifted(spine, -1.0) + shifted(spine, 1.0).reversed())
  brush.pen.close_path()
  brush.stroke(glow, max(half * 0.18, 1.4))
}
