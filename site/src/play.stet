// The game that's on the page, and what the player can do to it.
import ./round { Round }

pub var round = Round(1, :lively)

pub fn tick(seconds: F64) { @round.advance(seconds) }

pub fn lay_mat() { _ = @round.press() }
