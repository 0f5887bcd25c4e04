// The game that's on the page, and what the player can do to it.
import router
import ./rules/game { Lake, Outcome, last_lake }
import ./keeping
import ./rules/kept { Kept }
import ./records
import ./rules/round { Round }
import ./rules/slide { Pace }
import ./sound
import ./words { Remark }

// The title opens with this pace chosen. On every other screen, the pace is the round's.
pub type Screen = title(pace: Pace) | playing | paused | finished

// The island behind the title.
const backdrop = Round(1, :lively)

// An address such as ?lake=42&pace=gentle deals the same mats every time, and suggests a pace.
pub live linked_lake = Lake.of(router.query("lake")?.to_int() else 0)
pub live linked_pace = Pace.from_name(router.query("pace") else "")

pub var screen = Screen.title(@linked_pace else :lively)
pub var round = backdrop
pub var news: List<Remark> = []

// The last record that this game set. Another tab may have beaten it since.
var record_set: Int? = none

var game_id = 0

pub live game = @round.game
pub live game_pace = @round.pace
pub live holds_record = @record_set == records.best(@game_pace)

// News is timed by the game's clock, so that a pause doesn't use it up.
pub live is_news_fresh = @round.since_press < 4.0

// Someone who's still tapping or pressing Space as the game ends shouldn't skip its summary.
pub live has_ending_sunk_in = @round.since_press > 3.0

pub fn start(pace: Pace) {
  lake = @linked_lake else (1 + Random.below(last_lake))
  begin(Round(lake, pace), Random.below(1 << 48), none)
}

pub fn continue_kept() {
  saved = keeping.newest() else return
  replayed = saved.round() else return
  begin(replayed, saved.id, saved.record_set)
}

// Every var that belongs to one game is set here, so that nothing is left over from the last.
fn begin(take next: Round, id: Int, last_record: Int?) {
  @round = next
  @news = []
  @record_set = last_record
  @game_id = id
  resume()
}

fn as_kept() -> Kept { Kept.of(@round, @game_id, @record_set) }

pub fn resume() {
  @screen = :playing
  Window.focus("lake")
  sound.wake()
}

pub fn pause() {
  claim identical(@round, old @round)
  claim if old @screen == :playing and not @round.game.is_over() {
    @screen == :paused
  } else {
    @screen == old @screen
  }

  if @screen == :playing and not @round.game.is_over() { @screen = :paused }
}

pub fn give_up() {
  // What's kept may be an earlier game, or another tab's.
  if keeping.newest() == as_kept() { keeping.clear() }
  show_title()
}

pub fn show_title() {
  @screen = :title(@round.pace)
  @round = backdrop
}

pub fn tick(seconds: F64) {
  claim identical(@round.game, old @round.game)
  claim if old @screen == :paused { identical(@round, old @round) }

  // Time changes the screen only to show the ending, once the game is lost and has settled.
  claim if old @screen == :playing and @round.game.is_over() and @round.is_settled() {
    @screen == :finished
  } else {
    @screen == old @screen
  }

  if @screen != :playing and @screen != :finished { return }
  @round.advance(seconds)
  if @screen == :playing and @round.is_finished() { @screen = :finished }
}

pub fn lay_mat() {
  outcome = press() else return
  @news = words.news(outcome, @round.game)
  sound.play_turn(outcome, @round.game)

  // A record is saved as it's set, so that closing the page doesn't lose it.
  seasons = @round.game.score()
  if records.note(@round.pace, seasons) { @record_set = seasons }
  if @round.game.is_over() { keeping.clear() } else { keeping.save(as_kept()) }
}

// This is apart from the sound and the saving, since a claim about a var can't reach past a port.
fn press() -> Outcome? {
  spec before = old @round
  claim if old @screen == :playing and before.is_sliding() {
    result is some(outcome) and (@round.game, outcome) == before.game.after(before.aim().left)
  } else {
    result is none and identical(@round, before)
  }

  if @screen != :playing { return none }
  @round.press()
}

task pause_when_away {
  loop {
    await Window.wait_for(["blur", "visibilitychange"])
    pause()
  }
}
