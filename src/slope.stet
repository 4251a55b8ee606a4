// The slope that the student wants, and how far a brace is from it. Angles only rank and describe
// options, so they needn't be exact.

import ./grid { Shift }

// A miss is in millionths of a degree, so that the floats' own errors don't break a tie. The angles
// that it's worked out from aren't rounded, or two equal misses could round apart.
const per_degree = 1e6

// Which way a line goes, read from left to right.
pub type Lean = rising | falling | either

// `steepness` is the angle from the horizontal, from 0 to 90 degrees.
pub data Slope { steepness: F64, lean: Lean }

fn steepness_of(rise: F64, run: F64) -> F64 { rise.atan2(run).to_degrees() }

// Reads RISE/RUN, or an angle such as 50deg. Without a sign, either lean will do.
pub fn parse_slope(text: Str) -> Slope? {
  if text.strip_prefix("+") is some(rest) {
    Slope { steepness: try parse_steepness(rest), lean: :rising }
  } else if text.strip_prefix("-") is some(rest) {
    Slope { steepness: try parse_steepness(rest), lean: :falling }
  } else {
    Slope { steepness: try parse_steepness(text), lean: :either }
  }
}

fn parse_steepness(text: Str) -> F64? {
  if text.strip_suffix("deg") is some(number) {
    degrees = try parse_unsigned(number)
    return if degrees <= 90.0 { degrees } else { none }
  }

  (above, below) = text.cut('/')
  rise = try parse_unsigned(above)
  run = try parse_unsigned(try below)
  if rise == 0.0 and run == 0.0 { none } else { steepness_of(rise, run) }
}

fn parse_unsigned(text: Str) -> F64? {
  if not text.bytes.all(byte => byte.is_digit() or byte == '.') { return none }
  number = try text.to_float()
  if number.is_finite() { number } else { none }
}

pub fn Slope.of(shift: Shift) -> Slope {
  Slope {
    steepness: steepness_of(F64(shift.rise.abs()), F64(shift.run.abs())),
    lean: if shift.rise * shift.run > 0 { :rising } else { :falling },
  }
}

// The angle between the wanted slope and a line along the shift.
pub fn Slope.degrees_to(self, shift: Shift) -> F64 {
  actual = Slope.of(shift)
  if @lean is :either or @lean == actual.lean { return (actual.steepness - @steepness).abs() }

  apart = actual.steepness + @steepness
  min(apart, 180.0 - apart)
}

// The same angle, rounded for ranking.
pub fn Slope.miss(self, shift: Shift) -> Int {
  (@degrees_to(shift) * per_degree).round().to_int() else panic("an angle is finite")
}

pub fn degrees_text(degrees: F64) -> Text { "{degrees.to_fixed(1)}°" }

pub Slope is Shown {
  fn text(self) -> Text {
    match @lean {
      :rising => "{degrees_text(@steepness)} rising"
      :falling => "{degrees_text(@steepness)} falling"
      :either => degrees_text(@steepness)
    }
  }
}
