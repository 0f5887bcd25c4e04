pub type Width = Int where 320 <= it <= 3840
pub type Height = Int where 280 <= it <= 2160

test "an upright phone has thick mats and large signs" {
  layout = Layout(390.0, 800.0)
  expect (layout.column, layout.layer.round(), layout.sign_size()) == (15.0, 30.0, 12.0)
}

test "in any window, no sign touches its neighbors, the sliding mat or the flag" (
  width: Width,
  height: Height,
) {
  layout = Layout(F64(width), F64(height))

  // This takes in a sign's white rim.
  radius = 1.08 * layout.sign_size()
  for seam in 1..25 {
    (x, y) = layout.sign(seam)
    expect y - radius > layout.y(layout.rail() + 0.5)
    expect y - radius > layout.flag() + 7.65 * layout.flag_square()
    for other in seam + 1..25 {
      expect (layout.sign(other).0 - x).hypot(layout.sign(other).1 - y) > 2.0 * radius
    }
  }
}
