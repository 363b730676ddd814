// A screen as a reader sees it, and how to carry a length from one screen to another.
//
// How large something looks depends on its length divided by its distance from the eye. For
// `pixels` on a screen that's pixels * width_mm / (width_px * distance_mm). This module never works
// out that fraction, so the only rounding is the last step, to a whole pixel.

import json { Json }

pub type Millimeters = Int where 10 <= it <= 10_000
pub type Resolution = Int where 100 <= it <= 20_000

// A length on the screen that a trial uses. It leaves room for a line to be taller than its font.
pub type Pixels = Int where 0 <= it <= 100_000

// Pixels are square, and are those in which the device's font size is set.
pub data Screen {
  width_mm: Millimeters,
  width_px: Resolution,
  height_px: Resolution,
  distance_mm: Millimeters,
}

pub Screen is Json

// Whether `pixels` on `screen` look at least as large as `other_pixels` on `other`.
pub spec fn looks_as_large(pixels: Int, screen: Screen, other_pixels: Int, other: Screen) -> Bool {
  pixels * screen.width_mm * other.width_px * other.distance_mm
    >= other_pixels * other.width_mm * screen.width_px * screen.distance_mm
}

pub proof fn smaller_is_transitive(
  a: Int,
  a_on: Screen,
  b: Int,
  b_on: Screen,
  c: Int,
  c_on: Screen,
) {
  claim if not looks_as_large(a, a_on, b, b_on) and not looks_as_large(b, b_on, c, c_on) {
    not looks_as_large(a, a_on, c, c_on)
  }

  less_is_transitive(
    a * a_on.width_mm,
    a_on.width_px * a_on.distance_mm,
    b * b_on.width_mm,
    b_on.width_px * b_on.distance_mm,
    c * c_on.width_mm,
    c_on.width_px * c_on.distance_mm,
  )
}

// The same, of any three fractions.
proof fn less_is_transitive(a: Int, a_over: Int, b: Int, b_over: Int, c: Int, c_over: Int) {
  require a_over > 0, b_over > 0, c_over > 0
  claim if a * b_over < b * a_over and b * c_over < c * b_over { a * c_over < c * a_over }
}

// The fewest whole pixels on `to` that look as large as `pixels` do on `from`.
pub fn convert(pixels: Pixels, from: Screen, to: Screen) -> Int {
  claim never panics
  claim looks_as_large(result, to, pixels, from)
  claim not looks_as_large(result - 1, to, pixels, from)

  // Print never vanishes, and a reader who stays on one screen keeps just what she read.
  claim if pixels > 0 { result > 0 }
  claim if from == to { result == pixels }

  (pixels * from.width_mm * to.width_px * to.distance_mm).ceil_div(
    to.width_mm * from.width_px * from.distance_mm
  )
}

// The greatest whole distance from which `pixels` on `screen` look as large as `other_pixels` do on
// `other`. It may be too close to hold a screen, or even 0.
pub fn farthest_mm(pixels: Pixels, screen: Screen, other_pixels: Pixels, other: Screen) -> Int {
  require other_pixels > 0
  claim every distance_mm: Millimeters {
    looks_as_large(pixels, Screen { ..screen, distance_mm }, other_pixels, other)
      == (distance_mm <= result)
  }

  pixels * screen.width_mm * other.width_px * other.distance_mm
    / (other_pixels * other.width_mm * screen.width_px)
}
