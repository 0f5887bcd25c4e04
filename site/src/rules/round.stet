// A game as it runs in time: a mat slides, a press lays it, and the island settles before the next.
import ./game { Game, Lake, Outcome }
import ./mat { Span, columns }
import ./slide { Pace }

// The seconds from a press until the next mat slides. The picture times its motion by these.
pub const short_settling = 0.65
pub const long_settling = 1.7

// A turn that's been played, with the game as it stood before, so that it can be shown happening.
pub data Played { before: Game, outcome: Outcome, released_at: F64 }

// The island's ground before and after one turn, and where that turn's mat was laid.
pub data Row { before: Span, after: Span, laid: Span }

pub type Round {
  pub readonly game: Game,
  pub readonly pace: Pace,
  pub readonly last: Played? = none,
  pub readonly history: List<Row> = [],
  pub readonly since_press: F64 = 0.0,
}
  // Only a press changes the game, whatever methods are added later.
  claim every method except [press] { identical(@game, old @game) }
  claim every method { @pace == old @pace }
  claim @history.size == @game.turn
  // The game and its history follow from the lake and where the mats were laid, and nothing else.
  claim game_after(@game.lake, places_in(@history)) == @game
  claim every turn in 0..@history.size {
    is_row_of(@history[turn], @game.lake, places_in(@history)[..turn + 1])
  }

pub fn Round.new(lake: Lake, pace: Pace) -> Round {
  claim result.game == Game(lake) and result.pace == pace

  Round { game: Game(lake), pace }
}

// The round in which mats were laid at these places, with its next mat just setting off. Returns
// none if one of them couldn't have been laid.
pub fn Round.replay(lake: Lake, pace: Pace, places: [Int]) -> Round? {
  claim never panics
  claim terminates
  claim result?.game == game_after(lake, places)
  claim if result is some(round) {
    round.game.lake == lake
      and round.pace == pace
      and round.places() == places
      and round.last is none
      and round.since_press == 0.0
  }

  var game = Game(lake), history = List<Row>()
  for turn, left in places {
    invariant game_after(lake, places[..turn]) == game and game.lake == lake and game.turn == turn
    invariant places_in(history) == places[..turn]
    invariant every i in 0..turn { is_row_of(history[i], lake, places[..i + 1]) }

    if game.is_over() or not (0 <= left <= columns - game.mat_width()) { return none }
    before = game.island.ground
    outcome = game.play(left)
    history.push(Row { before, after: game.island.ground, laid: outcome.change.laid.span })
  }

  Round { game, pace, history }
}

// The column at which each mat's left end was laid, from the first turn on.
pub fn Round.places(self) -> List<Int> {
  claim result == places_in(@history)

  @history.map(row => Int(row.laid.left))
}

// Only the mat moves with time. Nothing rots while the player waits.
pub fn Round.advance(edit self, seconds: F64) {
  claim identical(@game, old @game)

  @since_press += seconds
}

// How long the last turn takes to watch. It's longer when something or someone comes or goes.
fn Round.settling_time(self) -> F64 {
  outcome = @last?.outcome else return 0.0
  is_loss = not outcome.change.drifted.is_empty() or outcome.lacked_room()
  is_eventful = is_loss or not outcome.ashore.is_empty() or outcome.arrival != :nobody
  if is_eventful { long_settling } else { short_settling }
}

pub fn Round.is_settled(self) -> Bool { @since_press >= @settling_time() }

pub fn Round.is_sliding(self) -> Bool { @is_settled() and not @game.is_over() }

pub fn Round.is_finished(self) -> Bool { @is_settled() and @game.is_over() }

pub fn Round.seconds_sliding(self) -> F64 { max(@since_press - @settling_time(), 0.0) }

pub fn Round.position(self) -> F64 { slide.position(@game, @pace, @seconds_sliding()) }

// The columns that the mat would land on if it were laid now.
pub fn Round.aim(self) -> Span {
  claim result.left == slide.landing(@position(), @game.mat_width())

  width = @game.mat_width()
  left = slide.landing(@position(), width)
  Span { left, right: left + width }
}

// Returns none, and does nothing, unless a mat is sliding.
pub fn Round.press(edit self) -> Outcome? {
  claim (result is none) == not old @is_sliding()
  claim if result is none { identical(self, old self) }
  claim if result is some(outcome) { outcome.change.laid.span == old @aim() }
  claim if result is not none { @game.turn == old @game.turn + 1 }

  // The island, the houses and all the rest are just as one turn of the rules leaves them.
  claim if result is some(outcome) { (@game, outcome) == (old @game).after(old @aim().left) }

  // The picture and the tapestry are told of that same turn.
  claim if result is some(outcome) {
    identical(@last, some(Played { before: old @game, outcome, released_at: old @position() }))
      and @history
        == old @history
          + [Row { before: old @game.island.ground, after: @game.island.ground, laid: old @aim() }]
  }

  if not @is_sliding() { return none }
  before = copy @game
  released_at = @position()
  outcome = @game.play(@aim().left)
  @history.push(Row {
    before: before.island.ground,
    after: @game.island.ground,
    laid: outcome.change.laid.span,
  })

  @last = Played { before, outcome, released_at }
  @since_press = 0.0
  outcome
}

spec fn places_in(history: [Row]) -> [Int] { history.map(row => Int(row.laid.left)) }

// The game that comes of laying mats at these places, if the rules allow each of them.
pub spec fn game_after(lake: Lake, places: [Int]) -> Game? {
  if places.is_empty() { return first_game(lake) }
  next_game(try game_after(lake, places[..places.size - 1]), places[places.size - 1])
}

// These two are optional, which lets a spec call them with no proof that they return.
fn first_game(lake: Lake) -> Game? { Game(lake) }

fn next_game(game: Game, left: Int) -> Game? {
  if game.is_over() or left < 0 or left > columns - game.mat_width() { return none }
  game.after(left).0
}

// Whether this is the row of the last of these turns.
spec fn is_row_of(row: Row, lake: Lake, places: [Int]) -> Bool {
  places.size > 0
    and game_after(lake, places[..places.size - 1]) is some(before)
    and game_after(lake, places) is some(after)
    and (row.before, row.after) == (before.island.ground, after.island.ground)
    and row.laid.right == row.laid.left + before.mat_width()
}

pub proof fn a_replay_is_the_same_game(round: Round) {
  claim Round.replay(round.game.lake, round.pace, round.places()) is some(again)
    and (again.game, again.pace, again.history) == (round.game, round.pace, round.history)
}

// A claim about the page's var needs an example, to show that a Round can meet its type's claims.
pub spec fn example() -> Round { Round(1, :lively) }
