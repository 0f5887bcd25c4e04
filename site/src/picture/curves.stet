// Small curves that the drawing is built from.

pub fn mix(from: F64, to: F64, share: F64) -> F64 { from + (to - from) * share }

// Goes evenly from 0 at `start` to 1 at `end`.
pub fn ramp(value: F64, start: F64, end: F64) -> F64 {
  ((value - start) / (end - start)).clamp(0.0, 1.0)
}

// The same, but easing in and out.
pub fn ease(value: F64, start: F64, end: F64) -> F64 {
  share = ramp(value, start, end)
  share * share * (3.0 - 2.0 * share)
}

// A number from 0 to 1 that looks random, but is the same in every frame.
pub fn scatter(index: Int, salt: Int) -> F64 {
  ((F64(index) * 12.9898 + F64(salt) * 78.233).sin() * 43758.5453).floor_mod(1.0)
}
