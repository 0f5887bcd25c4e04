// The chaff that flies up as a mat lands, and the crumbs and bubbles that a rotting one leaves.
import ../rules/mat { Span }
import ../rules/round { Played }
import ./brush { Brush }
import ./curves { mix, ramp, scatter }
import ./motion { lands_at }
import ./stack { Ribbon }

pub fn paint(brush: Brush, played: Played, ribbons: [Ribbon], seconds: F64) {
  since = seconds - lands_at
  if since < 0.0 { return }
  change = played.outcome.change
  brush.faded(
    1.0 - ramp(since, 0.2, 0.5),
    () => paint_chaff(brush, change.laid.span, ribbons, since),
  )
  brush.faded(ramp(since, 0.05, 0.25) * (1.0 - ramp(since, 0.6, 1.6)), () => {
    for mat in change.rotted { paint_crumbs(brush, mat.span, ribbons, since) }
  })
}

fn paint_chaff(brush: Brush, span: Span, ribbons: [Ribbon], since: F64) {
  layout = brush.layout
  for bit in 0..26 {
    along = scatter(bit, 30)
    start = mix(F64(span.left), F64(span.right), along)
    x = layout.x(start + (along - 0.5) * 5.0 * since)
    risen = mix(4.0, 11.0, scatter(bit, 31)) * since - 20.0 * since * since
    y = layout.y(stack.surface(ribbons, start) - risen)
    angle = F64(bit) + since * 9.0
    tip = (x + angle.cos() * layout.layer * 0.4, y + angle.sin() * layout.layer * 0.4)
    brush.line([(x, y), tip], if bit % 2 == 0 { "#8fd05a" } else { "#e9e28a" }, layout.layer * 0.08)
  }
}

fn paint_crumbs(brush: Brush, span: Span, ribbons: [Ribbon], since: F64) {
  layout = brush.layout
  for bit in 0..span.width() * 7 {
    start = mix(F64(span.left), F64(span.right), scatter(bit, 32))
    x = layout.x(start + 0.15 * (since * 4.0 + F64(bit)).sin())
    y = layout.y(stack.underside(ribbons, start) + since * mix(0.6, 2.8, scatter(bit, 33)))
    size = layout.layer * mix(0.05, 0.16, scatter(bit, 34))
    color = if bit % 4 == 0 { "rgb(215 240 250 / 0.6)" } else { "#43291b" }
    brush.oval(x, y, size * (if bit % 4 == 0 { 1.0 } else { 1.7 }), size, color)
  }
}
