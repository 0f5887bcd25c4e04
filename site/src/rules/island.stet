// The stack of mats, and what one turn does to it: a mat is laid, the marked mats rot, whatever
// has lost its hold drifts away, and then the next mats to rot are marked.
import ./binding { anchored_span, is_anchored, is_anchored_span, is_bound }
import ./mat { Mat, Span }

// A mat is marked once the island's clock has run this far since it was laid.
pub const lifespan = 100

// How far the clock runs in one turn. No weather marks a mat in the turn that lays it.
pub type Wear = Int where 0 < it < lifespan

// `mats` goes from the lowest in the stack to the highest, and `ground` is the columns they cover.
pub type Island { pub readonly mats: List<Mat>, pub readonly ground: Span, pub readonly clock: Int }
  // No mat ever lies under an older one.
  claim is_in_order(@mats)
  claim every mat in @mats { 0 <= mat.laid_at < @clock }
  claim @clock >= 0
  // The island is in one piece, and its ground has no hole in it.
  claim is_anchored_span(@mats, @ground)
  claim every mat in @mats { @ground.overlaps(mat.span) }

// What came to an island in one turn, and what left it.
pub data Change { laid: Mat, rotted: List<Mat>, drifted: List<Mat> }

// Open water, which the first mat has to be laid on the stake to stay in.
pub fn Island.new() -> Island { Island { mats: [], ground: anchored_span([]), clock: 0 } }

// Once no mat is left on the stake, every other has drifted away too.
pub fn Island.has_slipped(self) -> Bool {
  claim result == (@ground.width() == 0)

  @mats.is_empty()
}

pub fn Island.age(self, mat: Mat) -> Int { @clock - mat.laid_at }

pub fn Island.is_marked(self, mat: Mat) -> Bool { @age(mat) >= lifespan }

pub fn Island.unmarked(self) -> List<Mat> { @mats.filter(mat => not @is_marked(mat)) }

pub fn Island.lay(edit self, span: Span, wear: Wear) -> Change {
  require span.width() > 0 and @clock <= Int.max_value() - wear
  spec before = old self
  spec surviving = before.unmarked() + [result.laid]
  claim result.laid == Mat { span, laid_at: before.clock }
  claim @clock == before.clock + wear

  // The mats that rot are just those that were marked before the turn, and they're the lowest.
  claim result.rotted == before.mats.filter(mat => before.is_marked(mat))
  claim every gone in result.rotted {
    every mat in @mats { gone.laid_at < mat.laid_at }
  }

  // The rest stay, in the same order and columns, unless no chain of overlaps holds them.
  claim @mats == surviving.filter(mat => is_anchored(surviving, mat))
  claim result.drifted == surviving.filter(mat => not is_anchored(surviving, mat))
  claim is_anchored_span(surviving, @ground)

  // Nothing is torn from a mat that stays, and no mat vanishes without being accounted for.
  claim every gone in result.drifted {
    every mat in @mats { not gone.span.overlaps(mat.span) }
  }

  claim @mats.size + result.rotted.size + result.drifted.size == before.mats.size + 1

  laid = Mat { span, laid_at: @clock }
  rotted = @mats.filter(mat => @is_marked(mat))
  sound = @unmarked() + [laid]
  ground = anchored_span(sound)
  held = sound.filter(mat => ground.overlaps(mat.span))
  drifted = sound.filter(mat => not ground.overlaps(mat.span))

  proof filter_splits(@mats, mat => @is_marked(mat))
  proof filter_splits(sound, mat => ground.overlaps(mat.span))
  proof filter_keeps_order(@mats, mat => not @is_marked(mat))
  proof filter_keeps_order(sound, mat => ground.overlaps(mat.span))
  proof binding.span_outlasts_the_drift(sound, ground, held)
  prove every mat in sound { ground.overlaps(mat.span) == is_anchored(sound, mat) } by {
    binding.span_holds_just_the_anchored(sound, ground, mat)
  }

  self = Island { mats: held, ground, clock: @clock + wear }
  Change { laid, rotted, drifted }
}

spec fn is_in_order(mats: [Mat]) -> Bool {
  every upper in 0..mats.size {
    every lower in 0..upper { mats[lower].laid_at < mats[upper].laid_at }
  }
}

proof fn filter_keeps_order(mats: [Mat], keeps: fn(Mat) -> Bool) {
  require is_in_order(mats)
  claim is_in_order(mats.filter(keeps))

  if mats.size > 0 { filter_keeps_order(mats[..mats.size - 1], keeps) }
}

proof fn filter_splits(mats: [Mat], keeps: fn(Mat) -> Bool) {
  claim mats.filter(keeps).size + mats.filter(mat => not keeps(mat)).size == mats.size
}
