// Where the lake's columns and layers fall in a window. All lengths here are in CSS pixels.
import ../rules/mat { Span, columns }
import ./figures { house_height }

// "at risk" is squeezed to this width, if its font is any wider.
pub const risk_label_width = 48.0

// The room that's left over the roofs, in columns.
const headroom = 0.33

pub data Layout { width: F64, height: F64, column: F64, layer: F64, waterline: F64 }

pub fn Layout.new(width: F64, height: F64) -> Layout {
  column = min(width / (F64(columns) + 1.0), height / 14.0)

  // An upright window has the height for thick mats, however narrow its columns are.
  layer = min(column * 2.0, height / 27.0)

  // Its news takes more lines, so it gets more sky.
  waterline = height * (if height > width { 0.63 } else { 0.61 })
  Layout { width, height, column, layer, waterline }
}

pub fn Layout.x(self, edge: F64) -> F64 { @width / 2.0 + (edge - F64(columns) / 2.0) * @column }

// `depth` counts layers down from the waterline.
pub fn Layout.y(self, depth: F64) -> F64 { @waterline + depth * @layer }

fn Layout.is_upright(self) -> Bool { @height > @width }

// The depth at which the next mat slides, with room under it for the signs and then the roofs.
pub fn Layout.rail(self) -> F64 {
  houses = (house_height + headroom) * (if @is_upright() { @column } else { @unit() })
  -4.0 - (houses + @stagger()) / @layer
}

// How far down the window the ruler is.
pub fn Layout.ruler(self) -> F64 { @y(5.4) }

// The middle of the baseline of "at risk", under this stretch of ground.
pub fn Layout.risk_label(self, stretch: Span) -> (F64, F64) {
  half = risk_label_width / 2.0
  middle = @x(F64(stretch.left + stretch.right) / 2.0)
  (middle.clamp(half, max(@width - half, half)), @ruler() + 20.0)
}

// The middle of a seam's sign, and its radius.
pub fn Layout.sign(self, seam: Int) -> (F64, F64) {
  (@x(F64(seam)), @y(@rail() + 1.3) + F64(seam % 2) * @stagger())
}

pub fn Layout.sign_size(self) -> F64 {
  max(if @is_upright() { min(@layer * 0.5, @column * 0.8) } else { @column * 0.26 }, 6.5)
}

// Signs that are wider than a column hang in two rows, just far enough apart to clear each other.
fn Layout.stagger(self) -> F64 {
  across = 2.2 * @sign_size()
  if across > @column { (across * across - @column * @column).sqrt() } else { 0.0 }
}

// The top of the flag, and the side of one of its 7 by 7 squares. It flies over the sliding mat,
// since the signs and the roofs take all the room below.
pub fn Layout.flag(self) -> F64 { @y(@rail() - 0.5) - 8.0 * @flag_square() }

pub fn Layout.flag_square(self) -> F64 { @column * 0.085 }

// The size of scenery, which a narrow window crops rather than shrinks.
pub fn Layout.unit(self) -> F64 { min(@height / 14.0, @width / 12.0) }
