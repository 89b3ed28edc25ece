// Fixed-point arithmetic. The simulation uses integers only, so that it gives the same bytes on
// every machine.

pub const bits = 16
pub const one = 1 << bits

// A number from 0 to 1, with 16 binary places.
pub type Fraction = Int where 0 <= it <= one

pub fn ratio(part: Int, whole: Int) -> Fraction {
  require 0 <= part <= whole, whole > 0

  part * one / whole
}

pub fn percent(n: Int) -> Fraction { ratio(n, 100) }

pub fn times(value: Int, fraction: Fraction) -> Int { (value * fraction) >> bits }

// Goes part of the way from one value to another.
pub fn between(from: Int, to: Int, part: Fraction) -> Int { from + times(to - from, part) }

pub fn sqrt(fraction: Fraction) -> Fraction { (fraction * one).isqrt() }

// Returns a fraction of a whole number, to the nearest one.
pub fn rounded(whole: Int, fraction: Fraction) -> Int { (whole * fraction + one / 2) >> bits }

expect between(100, 20, percent(25)) == 80 and sqrt(percent(25)) == percent(50)
expect rounded(100, percent(70)) == 70
