// A whole game: the island, its village and the calendar, one turn at a time.
import random
import ./binding { is_anchored }
import ./boats { Arrival, Boat, Moves, all_go_before, boats_of }
import ./island { Change, Island, Wear }
import ./mat { Mat, Span, columns }
import ./seasons { Season }
import ./village { House, are_apart, homes_of, house_width, stand_on }
import ./warnings { Hold }

// The game ends when this many families have been lost.
pub const losses_allowed = 3

// So many mends with nothing adrift earn a mat that's wider by `long_mat_bonus` columns.
pub const mends_for_long_mat = 3
pub const long_mat_bonus = 3

pub const most_families = columns / house_width

// The island that every game starts with, from the lowest mat up. Its first two turns each open
// one seam, to teach the game.
const opening = [
  (12, 18), (7, 13), (15, 20), (10, 15), (5, 10), (15, 19), (6, 10), (11, 15), (15, 20), (10, 14),
]

// Each lake has its own run of mats, which is the same for everyone who plays on it.
pub type Lake = Int where 1 <= it <= last_lake
pub const last_lake = 9999

pub type Game {
  pub readonly lake: Lake,
  pub readonly island: Island,
  pub readonly houses: List<House>,
  pub readonly boats: List<Boat> = [],
  pub readonly turn: Size = 0,
  pub readonly mends: Int = 0,
  pub readonly families_seen: Int,
  pub readonly families_lost: Int = 0,
}
  // Every house has ground of its own, and every family that came is housed, waiting or lost.
  claim are_apart(@houses) and stand_on(@houses, @island.ground)
  claim @houses.size + @boats.size + @families_lost == @families_seen
  // Families are numbered as they come, and none is in two places.
  claim every house in @houses { 0 <= house.family < @families_seen }
  claim every boat in @boats { 0 <= boat.family < @families_seen }
  claim every family in 0..@families_seen {
    homes_of(family, @houses) + boats_of(family, @boats) <= 1
  }
  claim @houses.size + @boats.size <= 8
  // Nobody waits while there's room for one more house, or after a third mat.
  claim @boats.is_empty() or @island.ground.width() < (@houses.size + 1) * house_width
  claim every boat in @boats { 0 <= @turn - boat.since < 3 }
  claim boats.is_in_order(@boats)
  // Any mat has room for a house, so nobody waits beside an empty island.
  claim every mat in @island.mats { mat.span.width() >= house_width }
  claim @boats.is_empty() or not @houses.is_empty()
  claim @families_seen >= losses_allowed
  claim 0 <= @mends <= mends_for_long_mat
  // These grow no faster than the turns, so no replay can overflow them.
  claim @families_seen <= 3 + @turn and @island.clock <= 100 * (@turn + 1)

// What happened in one turn. It's a mend if seams were parting, and no ground was lost.
// `displaced` has the houses that no longer fit, as they stood. If the island slipped its stake,
// their families are among the `lost` too.
pub data Outcome {
  change: Change,
  columns_lost: Int,
  is_mend: Bool,
  displaced: List<House>,
  ashore: List<Boat>,
  lost: List<Boat>,
  arrival: Arrival,
}

// Whether some family took to its boat, or was lost.
pub fn Outcome.lacked_room(self) -> Bool {
  not @displaced.is_empty() or not @lost.is_empty() or @arrival is :waiting(_)
}

pub fn Game.new(lake: Lake) -> Game {
  claim result.lake == lake and result.turn == 0

  var island = Island()
  for (left, right) in opening { _ = island.lay(Span { left, right }, Season.harvest.wear) }

  var houses: List<House> = [
    House { family: 0, left: 6 },
    House { family: 1, left: 11 },
    House { family: 2, left: 16 },
  ]
  homeless = village.resettle(edit houses, island.ground)
  Game { lake, island, houses, families_seen: 3, families_lost: homeless.size }
}

pub fn Game.is_over(self) -> Bool {
  claim result == (@families_seen - @houses.size - @boats.size >= 3)
  claim if @houses.is_empty() { result }

  @families_lost >= losses_allowed
}

pub fn Game.season(self) -> Season { seasons.season_of(@turn) }

// The seasons that were finished. The one in which the game was lost doesn't count, even if that
// was on its last turn.
pub fn Game.score(self) -> Size {
  seasons.seasons_passed(if @is_over() { max(@turn - 1, 0) } else { @turn })
}

// How much older the mats will get at the end of this turn. It's inline so that `play`, which
// knows that there's a next turn, can prove that the count doesn't overflow.
pub inline fn Game.wear(self) -> Wear { seasons.wear_before(@turn + 1) }

// The warning that's shown on one of the island's seams in this turn.
pub fn Game.hold_of(self, seam: Int) -> Hold {
  claim if @island.ground.crosses(seam) {
    (result == :parting) == warnings.is_parting(@island, seam)
  }

  warnings.hold_of(@island, seam, @wear())
}

pub fn Game.has_long_mat(self) -> Bool { @mends == mends_for_long_mat }

pub fn Game.mat_width(self) -> Int {
  claim 0 < result < columns

  var reeds = random.stream(@lake, @turn)
  @season().narrowest + reeds.below(3) + (if @has_long_mat() { long_mat_bonus } else { 0 })
}

// Nothing that a player has done changes the mat that they're dealt, except by earning a long one.
pub proof fn a_lake_deals_the_same_mats(mine: Game, yours: Game) {
  require mine.lake == yours.lake and mine.turn == yours.turn and not yours.has_long_mat()
  claim mine.mat_width() == yours.mat_width() + (if mine.has_long_mat() { 3 } else { 0 })
}

// The families in houses and boats together.
fn Game.families(self) -> Int { @houses.size + @boats.size }

// Whether a family will ask for room when this season ends.
pub fn Game.expects_family(self) -> Bool { @season().brings_family and @families() < most_families }

// The columns that the village needs by the end of this season.
pub fn Game.columns_needed(self) -> Int {
  (@families() + (if @expects_family() { 1 } else { 0 })) * house_width
}

// Lays this turn's mat, with its left end at `left`.
pub fn Game.play(edit self, left: Int) -> Outcome {
  proved require not @is_over() and 0 <= left <= columns - @mat_width()
  require @turn < Size.largest()  // No list of places is long enough to reach this.
  claim @turn == old @turn + 1 and @lake == old @lake
  claim result.change.laid.span.left == left
  claim result.change.laid.span.width() == old @mat_width()
  claim result.change.rotted == (old @island).mats.filter(mat => (old @island).is_marked(mat))

  // A turn does nothing to the mats but what `Island.lay` does.
  spec surviving = (old @island).unmarked() + [result.change.laid]
  claim @island.mats == surviving.filter(mat => is_anchored(surviving, mat))
  claim result.change.drifted == surviving.filter(mat => not is_anchored(surviving, mat))
  claim result.change.laid.laid_at == old @island.clock
  claim @island.clock == old @island.clock + old @wear()

  // Ground is lost if, and only if, the mat misses a parting seam, and never ground that was called
  // safe.
  spec is_heeded = warnings.heeds(result.change.laid.span, old @island)
  claim @island.ground.contains(old @island.ground) == is_heeded
  claim every column in 0..columns {
    if warnings.safe_ground(old @island).covers(column) { @island.ground.covers(column) }
  }

  // The columns that are counted lost are those that had ground, and now have none.
  claim result.columns_lost == (old @island.ground).width_outside(@island.ground)
  claim (result.columns_lost > 0) == not is_heeded

  // The next turn's parting seams are just the fraying ones that the mat missed, and that haven't
  // drifted.
  claim every seam in @island.ground.left + 1..@island.ground.right {
    warnings.is_parting(@island, seam)
      == ((old self).hold_of(seam) == :fraying and not result.change.laid.span.crosses(seam))
  }

  // Each family keeps its one house, unless it's displaced. Only those who come ashore, or move in,
  // gain one.
  claim every family: Int {
    homes_of(family, @houses) + homes_of(family, result.displaced)
      == homes_of(family, old @houses)
        + boats_of(family, result.ashore)
        + (if result.arrival == :settled(family) { 1 } else { 0 })
  }

  // A family keeps its one boat until it's ashore or lost. Only the displaced and a newcomer get
  // one.
  claim every family: Int {
    boats_of(family, @boats) + boats_of(family, result.ashore) + boats_of(family, result.lost)
      == boats_of(family, old @boats)
        + homes_of(family, result.displaced)
        + (if result.arrival == :waiting(family) { 1 } else { 0 })
  }

  // A wait is counted from the mat that began it, and is never started again.
  claim every boat in @boats {
    old @boats.has(boat) or (boat.since == @turn and boats_of(boat.family, old @boats) == 0)
  }

  // The lost never return.
  claim @families_seen == old @families_seen + (if result.arrival == :nobody { 0 } else { 1 })
  claim every family in 0..old @families_seen {
    homes_of(family, @houses) + boats_of(family, @boats)
      <= homes_of(family, old @houses) + boats_of(family, old @boats)
  }

  // Nobody is housed ahead of a family that has waited longer, even one that's now lost.
  claim all_go_before(result.ashore, @boats) and all_go_before(result.ashore, result.lost)
  claim if result.arrival is :settled(_) { @boats.is_empty() and result.lost.is_empty() }

  // A family is only lost after 3 whole mats in its boat, unless everyone goes with the island.
  claim if @island.mats.is_empty() {
    @houses.is_empty() and @boats.is_empty()
  } else {
    every boat in result.lost { old @boats.has(boat) and @turn - boat.since == 3 }
  }

  claim every house in result.displaced { old @houses.has(house) }
  claim @families_lost == old @families_lost + result.lost.size

  // No family is lost while there's room for one more house.
  claim if @families_lost > old @families_lost {
    @island.ground.width() < (@houses.size + 1) * house_width
  }

  // A family comes with the last mat of every other season, until there are 8 of them.
  claim (result.arrival != :nobody)
    == (@turn % 10 == 5 and old @houses.size + old @boats.size < 8 and @families_lost < 3)

  // Covering every parting seam is a mend. Anything adrift ends a run of them, and so does a long
  // mat.
  claim result.is_mend
    == (is_heeded and any seam in 0..columns { warnings.is_parting(old @island, seam) })
  claim if result.is_mend {
    result.change.drifted.is_empty() and result.displaced.is_empty()
  }

  spec run = if old @mends == 3 or not result.change.drifted.is_empty() { 0 } else { old @mends }
  claim @mends == run + (if result.is_mend { 1 } else { 0 })

  // The score never falls, so a record that's saved in mid-game is never more than was earned.
  claim old @score() <= @score() <= @turn / 5

  ground_before = @island.ground
  had_long_mat = @has_long_mat()
  was_parting = not warnings.parting_seams(@island).is_empty()
  is_arrival_due = @expects_family() and seasons.turns_left(@turn) == 1

  // The island takes the mat, rots and drifts.
  change = @island.lay(Span { left, right: left + @mat_width() }, @wear())
  columns_lost = ground_before.width_outside(@island.ground)
  @turn += 1

  // The run of mends ends, or grows.
  is_mend = was_parting and columns_lost == 0
  if had_long_mat or not change.drifted.is_empty() { @mends = 0 }
  if is_mend { @mends += 1 }

  // The families move, and then a new one may come.
  Moves { displaced, ashore, lost } = boats.settle(edit @boats, edit @houses, @island, @turn)
  @families_lost += lost.size
  var arrival = Arrival.nobody
  if is_arrival_due and @families_lost < losses_allowed {
    arrival = boats.receive(edit @boats, edit @houses, @families_seen, @island.ground, @turn)
    @families_seen += 1
  }

  proof {
    // A game that isn't over has a house, so its island had seams to warn of.
    prove (old @houses)[0].left + house_width <= ground_before.right
    spec sound = (old @island).unmarked() + [change.laid]
    prove sound.size <= Size.max_items()
    warnings.come_true(old @island, change, sound, old @wear(), @island)
    mats_stay_wide(old @island, change.laid, sound, @island.mats)
    prove @island.mats.is_empty() or @island.ground.contains(@island.mats[0].span)
    nobody_is_unseen(@families_seen, @houses, @boats)
  }

  Outcome { change, columns_lost, is_mend, displaced, ashore, lost, arrival }
}

// The game that `play` would leave, and what it would return, for claims to compare with.
pub fn Game.after(self, left: Int) -> (Game, Outcome) {
  proved require not @is_over() and 0 <= left <= columns - @mat_width()

  var next = copy self
  outcome = next.play(left)
  (next, outcome)
}

proof fn nobody_is_unseen(families_seen: Int, houses: [House], queue: [Boat]) {
  require every family: Int {
    homes_of(family, houses) + boats_of(family, queue)
      <= (if 0 <= family < families_seen { 1 } else { 0 })
  }

  claim every house in houses { 0 <= house.family < families_seen } by {
    prove homes_of(house.family, houses) > 0 and boats_of(house.family, queue) >= 0
  }

  claim every boat in queue { 0 <= boat.family < families_seen } by {
    prove boats_of(boat.family, queue) > 0 and homes_of(boat.family, houses) >= 0
  }
}

proof fn mats_stay_wide(before: Island, laid: Mat, surviving: [Mat], held: [Mat]) {
  require every mat in before.mats { mat.span.width() >= house_width }
  require laid.span.width() >= house_width and surviving == before.unmarked() + [laid]
  require held == surviving.filter(mat => is_anchored(surviving, mat))
  claim every mat in held { mat.span.width() >= house_width }
}
