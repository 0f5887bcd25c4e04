// The game that's on the page, and what the player can do to it.
import router
import ./rules/game { Lake, last_lake }
import ./records
import ./rules/round { Round }
import ./rules/slide { Pace }
import ./sound
import ./words { Remark }

pub type Screen = title | playing | paused | finished

pub var screen = Screen.title
pub var round = Round(1, :lively)
pub var news: List<Remark> = []

// The record as it stood when this game began.
pub var record_to_beat = 0

pub live game = @round.game

// News is timed by the game's clock, so that a pause doesn't use it up.
pub live is_news_fresh = @round.since_press < 4.0

// Someone who's still pressing Space as the game ends shouldn't skip its summary by accident.
pub live has_ending_sunk_in = @round.since_press > 3.0

// An address such as ?lake=42 deals the same mats every time.
pub live linked_lake = Lake.of(router.query("lake")?.to_int() else 0)

pub fn start(pace: Pace) {
  @round = Round(@linked_lake else (1 + Random.below(last_lake)), pace)
  @news = []
  @record_to_beat = records.best(pace)
  resume()
}

pub fn resume() {
  @screen = :playing
  Window.focus("lake")
  sound.wake()
}

pub fn pause() {
  if @screen == :playing and not @round.game.is_over() { @screen = :paused }
}

pub fn show_title() {
  @round = Round(1, :lively)
  @screen = :title
}

pub fn tick(seconds: F64) {
  if @screen != :playing and @screen != :finished { return }
  @round.advance(seconds)
  if @screen == :playing and @round.is_finished() { @screen = :finished }
}

pub fn lay_mat() {
  if @screen != :playing { return }
  outcome = @round.press() else return
  @news = words.news(outcome, @round.game)
  sound.play_turn(outcome, @round.game)

  // A record is saved as it's set, so that closing the page doesn't lose it.
  records.note(@round.pace, @round.game.seasons_kept())
}

task pause_when_away {
  loop {
    await Window.wait_for(["blur", "visibilitychange"])
    pause()
  }
}
