// What the player is told about each seam, before they lay a mat.
import ./binding { anchored_span, is_anchored, is_anchored_span, is_bound }
import ./island { Change, Island, Wear, lifespan }
import ./mat { Mat, Span, anchor, columns }

// A parting seam opens at the end of this turn, and a fraying one at the end of the next. The
// player knows them by their colors, as red and amber.
pub type Hold = sound | fraying | parting

// `wear` is how far the clock will run in this turn.
pub fn hold_of(island: Island, seam: Int, wear: Wear) -> Hold {
  claim (result == :sound)
    == any mat in island.mats { mat.span.crosses(seam) and island.age(mat) + wear < lifespan }
  claim (result == :parting) == not is_bound(island.unmarked(), seam)

  newest = island.mats.last_where(mat => mat.span.crosses(seam)) else return :parting
  if island.is_marked(newest) { return :parting }
  if island.age(newest) + wear >= lifespan { :fraying } else { :sound }
}

// The seams inside the island that nothing but marked mats hold together.
pub fn parting_seams(island: Island) -> List<Int> {
  claim every seam: Int { result.has(seam) == is_parting(island, seam) }
  claim result.is_empty() == every seam in 0..columns { not is_parting(island, seam) }

  var seams = List<Int>()
  for seam in island.ground.left + 1..island.ground.right {
    if is_parting(island, seam) { seams.push(seam) }
  }

  seams
}

pub fn is_parting(island: Island, seam: Int) -> Bool {
  island.ground.crosses(seam) and not is_bound(island.unmarked(), seam)
}

// The ground that will still be there after this turn, wherever the mat is laid.
pub fn safe_ground(island: Island) -> Span {
  // Ground is only called at risk if it lies beyond a parting seam, or the stake is about to be
  // bare.
  spec is_stake_held = any mat in island.unmarked() { mat.span.covers(anchor) }
  claim every column in 0..columns {
    result.covers(column)
      == (is_stake_held
        and island.ground.covers(column)
        and every seam in min(column, anchor) + 1..=max(column, anchor) {
          not is_parting(island, seam)
        })
  }

  anchored_span(island.unmarked())
}

// The unbroken stretches of ground that aren't safe, from left to right.
pub fn stretches_at_risk(island: Island) -> List<Span> {
  claim every column in 0..columns {
    result.any(stretch => stretch.covers(column))
      == (island.ground.covers(column) and not safe_ground(island).covers(column))
  }

  // None is empty, and no two meet.
  claim every stretch in result { stretch.width() > 0 }
  claim every i in 1..result.size { result[i - 1].right < result[i].left }

  if island.has_slipped() { return [] }
  (ground, safe) = (island.ground, safe_ground(island))
  if safe.width() == 0 { return [ground] }

  var stretches = List<Span>()
  if ground.left < safe.left { stretches.push(Span { left: ground.left, right: safe.left }) }
  if safe.right < ground.right {
    stretches.push(Span { left: safe.right, right: ground.right })
  }

  stretches
}

// Whether a mat on these columns crosses every parting seam.
pub spec fn heeds(span: Span, island: Island) -> Bool {
  every seam in 0..=columns { not is_parting(island, seam) or span.crosses(seam) }
}

// `Game.play` proves what this requires of the turn that it makes, and then claims the same things.
pub proof fn come_true(island: Island, change: Change, surviving: [Mat], wear: Wear, next: Island) {
  require island.ground.width() > 1 and is_turn(island, change.laid, surviving, next.ground)
  require change.laid.laid_at == island.clock and next.clock == island.clock + wear
  require next.mats == surviving.filter(mat => is_anchored(surviving, mat))
  require change.drifted == surviving.filter(mat => not is_anchored(surviving, mat))

  spec span = change.laid.span
  claim next.ground.contains(island.ground) == heeds(span, island)
  claim safe_ground(island).width() == 0 or next.ground.contains(safe_ground(island))
  claim every seam in next.ground.left + 1..next.ground.right {
    is_parting(next, seam) == (hold_of(island, seam, wear) == :fraying and not span.crosses(seam))
  } by {
    fraying_comes_before_parting(island, change.laid, surviving, wear, next, seam)
  }

  claim if next.ground.contains(island.ground) and next.ground.overlaps(span) {
    change.drifted.is_empty()
  }

  heeding_saves_the_ground(island, change.laid, surviving, next.ground)
  safe_ground_is_safe(island, change.laid, surviving, next.ground)
  prove every mat in surviving {
    next.ground.overlaps(mat.span) == is_anchored(surviving, mat)
  } by {
    binding.span_holds_just_the_anchored(surviving, next.ground, mat)
  }

  if next.ground.contains(island.ground) and next.ground.overlaps(span) {
    prove every mat in island.unmarked() { island.ground.overlaps(mat.span) }
    proof filter_none(surviving, mat => not is_anchored(surviving, mat))
  }
}

spec fn is_turn(island: Island, laid: Mat, surviving: [Mat], after: Span) -> Bool {
  surviving == island.unmarked() + [laid] and is_anchored_span(surviving, after)
}

proof fn heeding_saves_the_ground(island: Island, laid: Mat, surviving: [Mat], after: Span) {
  require is_turn(island, laid, surviving, after) and island.ground.width() > 1
  claim after.contains(island.ground) == heeds(laid.span, island)

  if not heeds(laid.span, island) { return }

  // Every seam is still bound.
  prove every seam in island.ground.left + 1..island.ground.right { is_bound(surviving, seam) }

  // The mat that binds one beside the stake lies on the stake.
  prove is_bound(surviving, anchor) or is_bound(surviving, anchor + 1)
}

proof fn safe_ground_is_safe(island: Island, laid: Mat, surviving: [Mat], after: Span) {
  require is_turn(island, laid, surviving, after)
  claim safe_ground(island).width() == 0 or after.contains(safe_ground(island))

  safe = safe_ground(island)
  prove every seam in safe.left + 1..safe.right { is_bound(surviving, seam) }
}

proof fn fraying_comes_before_parting(
  island: Island,
  laid: Mat,
  surviving: [Mat],
  wear: Wear,
  next: Island,
  seam: Int,
) {
  require laid.laid_at == island.clock and next.clock == island.clock + wear
  require is_turn(island, laid, surviving, next.ground) and next.ground.crosses(seam)
  require next.mats == surviving.filter(mat => is_anchored(surviving, mat))

  claim is_parting(next, seam)
    == (hold_of(island, seam, wear) == :fraying and not laid.span.crosses(seam))

  // No mat across a seam that's still in the island has drifted.
  prove every mat in surviving {
    if mat.span.crosses(seam) { next.mats.has(mat) }
  } by {
    binding.span_holds_just_the_anchored(surviving, next.ground, mat)
  }

  lasting =
    island.mats.first_where(it => it.span.crosses(seam) and island.age(it) + wear < lifespan)
  if laid.span.crosses(seam) {
    prove next.mats.has(laid) and next.unmarked().has(laid)
  } else if lasting is some(mat) {
    // This step saves the prover a long search.
    prove island.mats.has(mat) and island.unmarked().has(mat)
    prove surviving.has(mat) and next.unmarked().has(mat)
  } else {
    prove is_bound(surviving, seam) and is_bound(island.unmarked(), seam)
    prove every mat in next.mats { not mat.span.crosses(seam) or next.is_marked(mat) }
  }
}
