// How the next mat moves to and fro above the island.
import json { Json }
import ./game { Game }
import ./mat { columns }
import ./seasons

pub table Pace | title: Str | factor: F64 {
  gentle       | "Gentle"   | 0.55
  lively       | "Lively"   | 1.0
}

Pace is Json

// Where the mat's left end is, in columns. Mats set off from each side of the lake in turn.
pub fn position(game: Game, pace: Pace, seconds: F64) -> F64 {
  track = F64(columns - game.mat_width())
  time = seconds * pace.factor
  gust = if game.season() == :winds { 0.1 * (4.0 * time).sin() } else { 0.0 }
  head_start = if game.turn % 2 == 0 { 0.0 } else { track }
  traveled = head_start + seasons.speed_in(game.turn) * (time + gust)
  track - (traveled.floor_mod(2.0 * track) - track).abs()
}

// A mat lands on the whole columns that are nearest to where it's let go.
pub fn landing(position: F64, width: Int) -> Int {
  require 0 < width < columns
  claim 0 <= result <= columns - width

  // The millionth is for this claim's own rounding.
  claim if 0.0 <= position <= F64(columns - width) { (F64(result) - position).abs() <= 0.500001 }

  position.round().to_int_clamped(0, columns - width)
}
