// Which mats are held to the anchor. The rule speaks of chains of overlapping mats. The code only
// walks outward from the anchor until it meets an open seam, and is proved to come to the same.
import ./mat { Edge, Mat, Span, anchor, columns }

// The rule: a mat is anchored if a chain of overlaps, of any length, leads from it to the stake.
pub spec fn is_anchored(mats: [Mat], mat: Mat) -> Bool {
  any links: Size { has_chain(mats, mat, links) }
}

spec fn has_chain(mats: [Mat], mat: Mat, links: Size) -> Bool {
  decreases links

  if mat.span.covers(anchor) { return true }
  links > 0 and any other in mats {
    other.span.overlaps(mat.span) and has_chain(mats, other, links - 1)
  }
}

pub fn is_bound(mats: [Mat], seam: Int) -> Bool { mats.any(mat => mat.span.crosses(seam)) }

// The columns of the anchored part, which are none if no mat is left on the stake.
pub fn anchored_span(mats: [Mat]) -> Span {
  claim is_anchored_span(mats, result)

  if not mats.any(mat => mat.span.covers(anchor)) { return Span { left: anchor, right: anchor } }

  var left: Edge = anchor
  while is_bound(mats, left) {
    invariant left <= anchor and every seam in left + 1..=anchor { is_bound(mats, seam) }

    left -= 1
  }

  var right: Edge = anchor + 1
  while is_bound(mats, right) { right += 1 }

  Span { left, right }
}

// The span holds the stake, every seam inside it is bound, and the seams at its ends are open.
pub spec fn is_anchored_span(mats: [Mat], span: Span) -> Bool {
  if not mats.any(mat => mat.span.covers(anchor)) { return span.left == span.right }
  span.covers(anchor)
    and not is_bound(mats, span.left)
    and not is_bound(mats, span.right)
    and every seam in span.left + 1..span.right { is_bound(mats, seam) }
}

pub proof fn span_holds_just_the_anchored(mats: [Mat], span: Span, mat: Mat) {
  require is_anchored_span(mats, span) and mats.has(mat)
  claim span.overlaps(mat.span) == is_anchored(mats, mat)

  if span.overlaps(mat.span) {
    chain_leads_inward(mats, span, mat, columns)
  } else {
    prove every links: Size { not has_chain(mats, mat, links) } by {
      no_chain_from_outside(mats, span, mat, links)
    }
  }
}

// The mat that binds the seam at this one's inner end is at least a column nearer to the stake.
proof fn chain_leads_inward(mats: [Mat], span: Span, mat: Mat, links: Size) {
  require is_anchored_span(mats, span) and span.overlaps(mat.span)
  require mat.span.left - anchor <= links and anchor + 1 - mat.span.right <= links
  claim has_chain(mats, mat, links)
  decreases links

  if mat.span.covers(anchor) { return }
  seam = if mat.span.left > anchor { mat.span.left } else { mat.span.right }
  prove is_bound(mats, seam)
  inner = mats.first_where(other => other.span.crosses(seam)) else return
  chain_leads_inward(mats, span, inner, links - 1)
}

// No mat crosses the span's ends, so whatever overlaps a mat outside it is outside it too.
proof fn no_chain_from_outside(mats: [Mat], span: Span, mat: Mat, links: Size) {
  require is_anchored_span(mats, span) and mats.has(mat) and not span.overlaps(mat.span)
  claim not has_chain(mats, mat, links)
  decreases links

  if links == 0 { return }
  prove every other in mats {
    span.overlaps(other.span) or not has_chain(mats, other, links - 1)
  } by {
    if not span.overlaps(other.span) { no_chain_from_outside(mats, span, other, links - 1) }
  }
}

// Taking away the mats outside the anchored span changes nothing inside it.
pub proof fn span_outlasts_the_drift(mats: [Mat], span: Span, held: [Mat]) {
  require is_anchored_span(mats, span)
  require every mat in held { mats.has(mat) }
  require every mat in mats { held.has(mat) or not span.overlaps(mat.span) }
  claim is_anchored_span(held, span)
}
