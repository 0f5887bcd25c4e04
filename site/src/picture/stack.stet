// The shape of a floating stack. Each mat drapes over the older ones, and the stack sinks where
// it's thick. Lengths are in columns across, and in layers down from the waterline.
import ../rules/island { Island, lifespan }
import ../rules/mat { Mat }
import ./curves { ease }

// This much of the stack's thickness is under water.
const draft = 0.6

// No stack rises higher or sinks deeper than these, which leave room for the roofs under the signs,
// and for a landing's dip above the ruler. Where it's too thick to fit, its mats are squeezed.
pub const highest = 2.2
const deepest = 4.7

// How far to each side of a mat's end the mats above it bend.
const bend = 0.42

// A mat as it's drawn. `decay` runs from 0 to 1, and `bulk` is how much of a layer it takes up.
// `lift` is 1 for a mat that has just been let go, and 0 for one that has landed.
pub data Ribbon {
  seed: Int,
  left: F64,
  right: F64,
  decay: F64 = 0.0,
  is_marked: Bool = false,
  bulk: F64 = 1.0,
  lift: F64 = 0.0,
  opacity: F64 = 1.0,
}

// A cut through a mat at one place along it: the depth of its middle, and its thickness.
pub data Cut { depth: F64, thickness: F64 = 1.0 }

pub fn Ribbon.shift(edit self, distance: F64) {
  @left += distance
  @right += distance
}

// The ribbon lies at rest and in full view on the mat's columns, with stripes just if it's marked.
pub spec fn shows(ribbon: Ribbon, mat: Mat, island: Island) -> Bool {
  ribbon.left == F64(mat.span.left)
    and ribbon.right == F64(mat.span.right)
    and ribbon.is_marked == island.is_marked(mat)
    and (ribbon.bulk, ribbon.lift, ribbon.opacity) == (1.0, 0.0, 1.0)
}

pub fn ribbon_of(mat: Mat, island: Island) -> Ribbon {
  claim shows(result, mat, island)

  Ribbon {
    seed: mat.laid_at,
    left: F64(mat.span.left),
    right: F64(mat.span.right),
    decay: min(F64(island.age(mat)) / F64(lifespan), 1.0),
    is_marked: island.is_marked(mat),
  }
}

fn thickness(ribbons: [Ribbon], x: F64) -> F64 {
  ribbons.sum(it => it.bulk * ease(x - it.left, -bend, bend) * ease(it.right - x, -bend, bend))
}

// How much of its thickness each mat keeps at this place.
pub fn squeeze(stack: [Ribbon], x: F64) -> F64 {
  room = highest + deepest
  room / max(thickness(stack, x), room)
}

pub fn surface(stack: [Ribbon], x: F64) -> F64 {
  -min((1.0 - draft) * thickness(stack, x), highest)
}

pub fn underside(stack: [Ribbon], x: F64) -> F64 {
  min(surface(stack, x) + thickness(stack, x), deepest)
}

// The depth of the middle of one ribbon, where `stack` goes from the lowest up.
pub fn depth_of(stack: [Ribbon], index: Int, x: F64) -> F64 {
  share = squeeze(stack, x)
  half = share * stack[index].bulk / 2.0

  // A mat's end curls up a little, which on the tallest stacks would hide part of a house.
  max(underside(stack, x) - share * thickness(stack[..index], x) - half, half - highest)
}

// The depth of the middle of the highest mat that lies at this place. Beside a cliff that's well
// below the surface, which begins to bend up before the mats that make it do.
pub fn foothold(stack: [Ribbon], x: F64) -> F64? {
  top = try stack.find_last_where(
    it => it.left <= x <= it.right and it.lift == 0.0 and it.opacity > 0.0
  )
  depth_of(stack, top, x)
}
