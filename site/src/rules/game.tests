import ./players { Turn, replayed }

test "a game opens with three houses, one marked mat and one seam to cover" {
  game = Game(1)
  expect game.houses.size == 3 and game.families_lost == 0
  expect game.island.ground == Span { left: 5, right: 20 }
  expect game.island.mats.count(mat => game.island.is_marked(mat)) == 1
  expect warnings.parting_seams(game.island) == [15]
}

test "covering the seam is a mend, and stopping just short of it loses the far side" {
  var game = Game(1)
  expect game.play(14).is_mend and game.mends == 1

  game = Game(1)
  outcome = game.play(15)
  expect not outcome.is_mend and game.island.ground == Span { left: 5, right: 15 }
  expect outcome.displaced.is_empty() and game.houses.map(house => house.left) == [6, 9, 12]
}

test "a fourth family settles when the first season ends" {
  var game = replayed([14, 6, 10, 10]).game
  expect game.houses.size == 3 and game.columns_needed() == 12
  expect game.play(6).arrival == :settled(3)
  expect game.houses.size == 4 and game.score() == 1
}

// Each waiting family, from the front of the queue, with the mats that it has left.
fn waiting(game: Game) -> List<(Int, Int)> {
  game.boats.map(boat => (boat.family, boat.mats_left(game.turn)))
}

test "a new family that finds no room waits, and isn't lost" {
  var game = replayed([15, 6, 6, 6]).game
  expect game.play(6).arrival == :waiting(3)
  expect game.houses.size == 3 and waiting(game) == [(3, 3)] and game.families_lost == 0
}

test "of two that have waited as long, the first to have come lands first, and a last mat is in time" {
  expect waiting(replayed([15, 15]).game) == [(0, 3), (1, 3)]
  expect waiting(replayed([15, 15, 10]).game) == [(1, 2)]
  expect waiting(replayed([15, 15, 10, 3]).game) == [(1, 1)]
  game = replayed([15, 15, 10, 3, 4]).game
  expect (game.island.ground.width(), game.houses.size, game.families_lost) == (13, 4, 0)
  expect game.boats.is_empty()
}

test "a newcomer that has waited its three mats is lost, and not an older family that has just left" {
  var game = replayed([7, 18, 8, 8, 18, 15, 18]).game
  expect waiting(game) == [(3, 1)]
  expect game.play(15).lost.map(boat => boat.family) == [3]
  expect game.houses.size == 2 and waiting(game) is [(_, 3)]
}

test "those in boats are lost with the rest when the island slips its stake" {
  var game = replayed([4, 3, 18, 16, 4, 17, 6, 21, 5, 15]).game
  expect game.houses.size == 3 and waiting(game) is [(_, 2)]
  expect game.play(7).lost.size == 4 and game.boats.is_empty() and game.is_over()
}

test "no family is due while there are 8, even if 7 of them are in boats" {
  var game = replayed(players.full_village + [18, 15]).game
  expect waiting(game).map(it => it.1) == [2, 2, 2, 3, 3, 3, 3] and game.columns_needed() == 24
  first = game.boats[0]
  outcome = game.play(9)
  expect outcome.ashore == [first] and outcome.arrival == :nobody
}

test "a season's first marks come from its own weather" {
  expect replayed([14, 6, 10, 10]).game.island.clock == 140
  expect replayed([14, 6, 10, 10, 6]).game.island.clock == 148
}

test "three mends earn one long mat" {
  var game = Game(1)
  while not game.has_long_mat() { _ = game.play(players.best_place(game)) }

  expect game.mat_width() == Game { ..game, mends: 0 }.mat_width() + 3
  _ = game.play(players.best_place(game))
  expect not game.has_long_mat()
}

// The widths of a year's mats, without any long ones.
fn deal(lake: Lake) -> Text {
  game = Game(lake)
  List.filled_by(20, turn => "{Game { ..game, turn }.mat_width()}").join("")
}

// Links to these lakes may already have been sent, so a new version has to deal them as before.
test deal {
  1    => "86767664565656676566"
  42   => "68766665455565656676"
  9999 => "76868564447575776765"
}

test "no two of the first 300 lakes deal the same year of mats" {
  expect Set.of(List.filled_by(300, i => deal(i + 1))).size == 300
}

test "the harvest deals mats of 6 to 8 columns, the dry season 4 to 6, and the others 5 to 7" {
  deals = List.filled_by(40, i => deal(i + 1))
  widths = [0, 5, 10, 15].map(start => {
    all = deals.map(it => it[start..start + 5]).join("")
    [4, 5, 6, 7, 8, 9].filter(width => all.contains("{width}"))
  })

  expect widths == [[6, 7, 8], [4, 5, 6], [5, 6, 7], [5, 6, 7]]
}

test "anything adrift ends a run of mends" {
  expect replayed([14, 6]).game.mends == 2
  expect replayed([14, 0]).game.mends == 0
}

test "an edge that only rots away is counted, and doesn't end a run of mends" {
  var game = replayed([10, 8, 10, 10, 9, 10, 10]).game
  expect game.play(10).columns_lost == 2 and game.mends == 2
}

test "the season that ends the game doesn't count" {
  game = Game(1)
  expect Game { ..game, turn: 10 }.score() == 2
  expect Game { ..game, turn: 10, families_lost: 3, families_seen: 6 }.score() == 1
}

test "any game keeps its word about what will rot, and what will be saved" (
  lake: Lake,
  bytes: List<u8>,
) {
  for Turn { before, outcome, after } in players.random_turns(lake, bytes) {
    span = outcome.change.laid.span
    parting = warnings.parting_seams(before.island)
    is_heeded = parting.all(seam => span.crosses(seam))

    expect after.island.ground.contains(before.island.ground) == is_heeded
    expect outcome.is_mend == (is_heeded and not parting.is_empty())
    expect outcome.change.rotted.size <= 2
  }
}

fn total_seasons(shake: F64) -> Int {
  [1, 2, 3, 4].sum(lake => players.play_out(lake, shake).score())
}

test "a steadier hand lasts longer, and even a perfect one loses in the end" {
  set_time_limit(120s)
  expect total_seasons(0.0) > 2 * total_seasons(1.5)
  expect total_seasons(1.5) > total_seasons(8.0)
}
