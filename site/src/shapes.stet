// Outlines for SVG paths. Each starts from the pen's position, so it can be drawn anywhere.
import math { tau }

// A length to the nearest tenth of a pixel, which keeps paths short.
pub fn short(length: F64) -> F64 { (length * 10.0).round() / 10.0 }

pub fn move_to(x: F64, y: F64) -> Text { "M{short(x)} {short(y)}" }

// A rectangle that's centered on the pen.
pub fn slab(width: F64, height: F64) -> Text {
  (w, h) = (short(width), short(height))
  "m{-w / 2.0} {-h / 2.0}h{w}v{h}h{-w}z"
}

// The lit part of a moon that's centered on the pen. It waxes from the left, as it does over the
// South Pacific.
pub fn lit_moon(radius: F64, turn: F64) -> Text {
  r = short(radius)
  bulge = (turn * tau).cos()
  is_waxing = turn < 0.5
  rim = if is_waxing { 0 } else { 1 }
  shadow_edge = if is_waxing == (bulge > 0.0) { 1 } else { 0 }
  "m0 {-r}a{r} {r} 0 0 {rim} 0 {2.0 * r}a{short(r * bulge.abs())} {r} 0 0 {shadow_edge} 0 {-2.0 * r}"
}

// An anchor that hangs from the pen, 14 units long.
pub const anchor =
  "a1.5 1.5 0 0 0 0 3a1.5 1.5 0 0 0 0 -3m0 3v11m-3 -8.5h6m-8.5 3.5q1 5 5.5 5t5.5 -5"

// A jellyfish whose bell rests on the pen, 12 units across. Its arms trail 8 units below.
pub const bell = "m-6 0c0 -9 12 -9 12 0z"
pub const arms = "m-4 0q-2 2 0 4t0 4m4 -8q-2 2 0 4t0 4m4 -8q-2 2 0 4t0 4"

// A worm that swims to the right, in four bends.
pub fn squiggle(length: F64) -> Text {
  bend = short(length / 4.0)
  "q{bend / 2.0} {-bend} {bend} 0t{bend} 0t{bend} 0t{bend} 0"
}

// A number from 0 up to 1 that looks random, but is always the same for an index and a salt.
pub fn noise(index: Int, salt: Int) -> F64 {
  ((F64(index) * 12.9898 + F64(salt) * 78.233).sin() * 43_758.5453).floor_mod(1.0)
}
