// A canvas's pen, with what every painter needs beside it.
import browser
import math { tau }
import ./layout { Layout }

// `time` is in seconds, and only drives scenery, so it can stand still for less motion.
pub data Brush { pen: CanvasRenderingContext2D, layout: Layout, time: F64 }

pub fn Brush.trace(self, points: [(F64, F64)]) {
  @pen.begin_path()
  for (x, y) in points { @pen.line_to(x, y) }
}

pub fn Brush.shape(self, points: [(F64, F64)], color: Str) {
  @trace(points)
  @pen.fill_style = color
  @pen.fill()
}

pub fn Brush.line(self, points: [(F64, F64)], color: Str, width: F64) {
  @trace(points)
  @stroke(color, width)
}

pub fn Brush.stroke(self, color: Str, width: F64) {
  @pen.stroke_style = color
  @pen.line_width = width
  @pen.stroke()
}

pub fn Brush.oval(self, x: F64, y: F64, across: F64, down: F64, color: Str) {
  @pen.begin_path()
  @pen.ellipse(x, y, across, down, 0, 0, tau)
  @pen.fill_style = color
  @pen.fill()
}

// Fills the window's whole width between two heights, fading from one color to another.
pub fn Brush.band(self, top: F64, bottom: F64, upper: Str, lower: Str) {
  fade = @pen.create_linear_gradient(0, top, 0, bottom)
  fade.add_color_stop(0, upper)
  fade.add_color_stop(1, lower)
  @pen.fill_style = fade
  @pen.fill_rect(0, top, @layout.width, bottom - top)
}

// Paints a figure that has its own origin and unit of length.
pub fn Brush.at(self, x: F64, y: F64, size: F64, paint: fn()) {
  @pen.save()
  @pen.translate(x, y)
  @pen.scale(size, size)
  paint()
  @pen.restore()
}

pub fn Brush.faded(self, opacity: F64, paint: fn()) {
  if opacity <= 0.0 { return }
  @pen.save()
  @pen.global_alpha = @pen.global_alpha * opacity
  paint()
  @pen.restore()
}
