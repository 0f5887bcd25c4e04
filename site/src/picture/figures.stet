// Houses, people and boats. Each is drawn around its own origin, with a column as its unit.
import browser
import ./brush { Brush }
import ./color { hex }

const cloths = [0xe5397a, 0xff8a1f, 0x19b5a5, 0x8d4fe0, 0xe23b32, 0x2f7df0, 0x54c13a, 0xf7d22e]

const straw = "#e9c874"
const thatch = "#c8994a"
const shadow = "#8a6230"
pub const timber = "#5d3f24"

fn cloth(family: Int) -> Text { hex(cloths[family.floor_mod(cloths.size)]).css() }

// The tallest house reaches this high, with the tuft that `paint_cone` draws. The signs and a
// boat's number are placed by it.
pub const house_height = 2.27

// The origin is the middle of the floor.
pub fn paint_house(brush: Brush, family: Int) {
  brush.line([(-1.32, -0.04), (1.32, -0.04)], timber, 0.1)
  brush.at(-0.22, -0.08, 1.0, () => {
    paint_walls(brush, family)
    if family % 2 == 0 { paint_gable(brush) } else { paint_cone(brush) }
  })

  brush.at(1.02, -0.08, 1.0, () => paint_person(brush, family))
}

fn paint_walls(brush: Brush, family: Int) {
  brush.shape([(-0.88, 0.0), (-0.88, -1.15), (0.88, -1.15), (0.88, 0.0)], straw)
  for reed in -5..=5 {
    x = F64(reed) * 0.16
    brush.line([(x, -0.02), (x, -1.1)], thatch, 0.025)
  }

  for y in [-0.25, -0.7] { brush.line([(-0.87, y), (0.87, y)], shadow, 0.03) }

  brush.shape([(-0.26, 0.0), (-0.26, -0.82), (0.26, -0.82), (0.26, 0.0)], "#3a2416")
  brush.shape(
    [(-0.26, 0.0), (-0.26, -0.82), (0.26, -0.82), (0.02, -0.4), (-0.08, 0.0)],
    cloth(family),
  )
}

fn paint_gable(brush: Brush) {
  paint_thatch(brush, 1.12, 0.85, -0.95, -1.45)
  paint_thatch(brush, 0.95, 0.62, -1.36, -1.85)
  brush.line([(-0.66, -1.86), (0.66, -1.86)], shadow, 0.08)
}

fn paint_cone(brush: Brush) {
  paint_thatch(brush, 1.12, 0.6, -0.95, -1.45)
  paint_thatch(brush, 0.72, 0.05, -1.36, -2.0)
  for lean in [-0.12, 0.0, 0.12] { brush.line([(0.0, -1.96), (lean, -2.16)], shadow, 0.05) }
}

// One course of a roof, by its half widths at the eaves and at the top.
fn paint_thatch(brush: Brush, wide: F64, narrow: F64, eaves: F64, top: F64) {
  brush.shape([(-wide, eaves), (-narrow, top), (narrow, top), (wide, eaves)], thatch)
  for reed in -6..=6 {
    across = F64(reed) / 6.5
    brush.line([(across * wide, eaves), (across * narrow, top + 0.05)], straw, 0.03)
  }

  brush.line([(-wide, eaves), (wide, eaves)], shadow, 0.05)
}

// A woman in a wide skirt, a bright jacket and a bowler hat.
fn paint_person(brush: Brush, family: Int) {
  sway = 0.015 * (brush.time * 2.0 + F64(family)).sin()
  brush.shape([(-0.27, 0.0), (-0.13, -0.42), (0.13, -0.42), (0.27, 0.0)], cloth(family))
  brush.line([(-0.22, -0.1), (0.22, -0.1)], "#fff3d6", 0.035)
  brush.oval(sway, -0.52, 0.15, 0.17, cloth(family + 2))
  brush.oval(sway, -0.75, 0.1, 0.1, "#a9683f")
  brush.line([(sway - 0.1, -0.76), (sway - 0.13, -0.5)], "#1d1410", 0.04)
  brush.oval(sway, -0.87, 0.085, 0.07, "#33241c")
  brush.line([(sway - 0.15, -0.83), (sway + 0.15, -0.83)], "#33241c", 0.035)
}

pub const boat_length = 4.0

// A reed boat with both ends curled up. The origin is the middle of its waterline.
pub fn paint_boat(brush: Brush) {
  pen = brush.pen
  pen.begin_path()
  pen.move_to(-2.0, -1.0)
  pen.bezier_curve_to(-1.9, 0.5, -1.0, 0.25, 0.0, 0.25)
  pen.bezier_curve_to(1.0, 0.25, 1.9, 0.5, 2.0, -0.8)
  pen.bezier_curve_to(1.6, -0.1, 1.0, -0.22, 0.0, -0.22)
  pen.bezier_curve_to(-1.0, -0.22, -1.6, -0.1, -2.0, -1.0)
  pen.fill_style = straw
  pen.fill()
  brush.stroke(shadow, 0.04)
  for tie in -3..=3 {
    x = F64(tie) * 0.42
    brush.line([(x, -0.22), (x + 0.05, 0.22)], shadow, 0.035)
  }
}

// The oar of the person beside a house. `stroke` goes from -1 to 1.
pub fn paint_oar(brush: Brush, stroke: F64) {
  brush.line([(0.95 - 0.2 * stroke, -0.85), (0.75 + 0.55 * stroke, 0.6)], timber, 0.08)
}

pub fn paint_travelers(brush: Brush, family: Int) {
  brush.at(-0.5, -0.12, 1.2, () => paint_person(brush, family))
  brush.at(0.25, -0.12, 0.85, () => paint_person(brush, family + 3))
  brush.line([(-0.3, -1.3), (-1.0, 0.3)], timber, 0.05)
  brush.oval(0.9, -0.32, 0.3, 0.22, cloth(family + 5))
  paint_boat(brush)
}
