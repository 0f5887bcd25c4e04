// The game that's on the page, and what the player can do to it.
import ./round { Round }
import ./words { Remark }

pub var round = Round(1, :lively)
pub var news: List<Remark> = []

pub live game = @round.game

pub fn tick(seconds: F64) { @round.advance(seconds) }

pub fn lay_mat() {
  outcome = @round.press() else return
  @news = words.news(outcome, @round.game)
}
