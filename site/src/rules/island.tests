import ./mat { Edge, anchor, columns }

fn spans(mats: [Mat]) -> List<(Int, Int)> { mats.map(mat => (mat.span.left, mat.span.right)) }

// Each turn wears by a third of a lifespan, so the oldest of three mats is marked.
fn Island.put(edit self, left: Edge, right: Edge) -> Change { @lay(Span { left, right }, 34) }

// A marked mat on the stake holds a mat on each side of it.
fn bridged() -> Island {
  var island = Island()
  _ = island.put(10, 17)
  _ = island.put(8, 14)
  _ = island.put(15, 20)
  island
}

test "a marked mat is still there for the whole of the next turn" {
  var island = bridged()
  expect island.mats.map(mat => island.is_marked(mat)) == [true, false, false]
  expect spans(island.put(13, 16).rotted) == [(10, 17)]
}

test "a fresh mat over the seam holds both sides as the old binding rots" {
  var island = bridged()
  expect island.put(13, 16).drifted.is_empty()
  expect spans(island.mats) == [(8, 14), (15, 20), (13, 16)]
  expect island.ground == Span { left: 8, right: 20 }
}

test "a mat that only reaches the seam lets the far side go" {
  var island = bridged()
  expect spans(island.put(12, 15).drifted) == [(15, 20)]
  expect island.ground == Span { left: 8, right: 15 }
}

test "a mat that's laid on the far side goes with it" {
  var island = bridged()
  expect spans(island.put(14, 18).drifted) == [(15, 20), (14, 18)]
}

test "a mat that's laid on open water drifts off by itself" {
  var island = Island()
  _ = island.put(10, 15)
  expect spans(island.put(15, 19).drifted) == [(15, 19)]
}

test "everything drifts once the stake is bare" {
  var island = Island()
  _ = island.put(10, 15)
  _ = island.put(7, 12)
  _ = island.put(13, 18)
  expect island.put(16, 20).drifted.size == 3
  expect island.mats.is_empty() and island.ground.width() == 0
}

data Plain { left: Int, right: Int, turn_laid: Int }

// The plain way to find what's held: spread from the stake, through mats that share a column.
fn held(mats: [Plain]) -> List<Plain> {
  var reached: List<Int> = [anchor]
  for _ in mats {
    for mat in mats {
      if reached.any(column => mat.left <= column < mat.right) {
        for column in mat.left..mat.right { reached.push(column) }
      }
    }
  }

  mats.filter(mat => reached.has(mat.left))
}

test "any run of turns matches a plain model" (drops: List<(u8, u8)>) {
  var island = Island(), model = List<Plain>()
  for turn, (place, size) in drops {
    width = 5 + Int(size) % 8
    left = Int(place) % (columns - width + 1)
    _ = island.lay(Span { left, right: left + width }, 20)

    model.push(Plain { left, right: left + width, turn_laid: turn })
    model = held(model.filter(mat => turn - mat.turn_laid < 5))
    expect spans(island.mats) == model.map(mat => (mat.left, mat.right))
  }
}
