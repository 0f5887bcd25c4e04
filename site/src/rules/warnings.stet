// What the player is told about each seam, before they lay a mat.
import ./binding { anchored_span, is_anchored_span, is_bound }
import ./island { Island, Wear, lifespan }
import ./mat { Mat, Span, anchor }

// A parting seam opens at the end of this turn, and a fraying one at the end of the next.
pub type Hold = sound | fraying | parting

// `wear` is how far the clock will run in this turn.
pub fn hold_of(island: Island, seam: Int, wear: Wear) -> Hold {
  claim if island.ground.crosses(seam) { (result == :parting) == is_parting(island, seam) }

  newest = island.mats.last_where(mat => mat.span.crosses(seam)) else return :parting
  if island.is_marked(newest) { return :parting }
  if island.age(newest) + wear >= lifespan { :fraying } else { :sound }
}

// The seams inside the island that nothing but marked mats hold together.
pub fn parting_seams(island: Island) -> List<Int> {
  claim every seam: Int { result.has(seam) == is_parting(island, seam) }

  var seams = List<Int>()
  for seam in island.ground.left + 1..island.ground.right {
    if is_parting(island, seam) { seams.push(seam) }
  }

  seams
}

pub fn is_parting(island: Island, seam: Int) -> Bool {
  island.ground.crosses(seam) and not is_bound(island.unmarked(), seam)
}

// The ground that will still be there after this turn, wherever the mat is laid.
pub fn safe_ground(island: Island) -> Span { anchored_span(island.unmarked()) }

// These are the facts that `Island.lay` claims about the ground that it leaves.
spec fn is_turn(island: Island, laid: Mat, surviving: [Mat], after: Span) -> Bool {
  surviving == island.unmarked() + [laid] and is_anchored_span(surviving, after)
}

// No loss comes without a warning: a mat that crosses every parting seam saves all of the ground.
pub proof fn heeding_saves_the_ground(island: Island, laid: Mat, surviving: [Mat], after: Span) {
  require is_turn(island, laid, surviving, after) and island.ground.width() > 1
  require every seam: Int { not is_parting(island, seam) or laid.span.crosses(seam) }
  claim after.contains(island.ground)

  prove every seam in island.ground.left + 1..island.ground.right { is_bound(surviving, seam) }
  prove is_bound(surviving, anchor) or is_bound(surviving, anchor + 1)
}

pub proof fn safe_ground_is_safe(island: Island, laid: Mat, surviving: [Mat], after: Span) {
  require is_turn(island, laid, surviving, after) and safe_ground(island).width() > 0
  claim after.contains(safe_ground(island))

  safe = safe_ground(island)
  prove every seam in safe.left + 1..safe.right { is_bound(surviving, seam) }
}
