// Checks the order of the options, from where their pins really are.

import ./frame { read_frame }
import ./helpers { corner }
import ./samples { Layout, Sample }
import ./search { Option, Request, find_options }

// A slope as it's typed, and its angle counterclockwise from the x axis.
data Wanted { text: Text, degrees: F64 }

fn ratio(sign: Str, rise: Int, run: Int) -> Wanted {
  degrees = F64(rise).atan2(F64(run)).to_degrees()
  Wanted { text: "{sign}{rise}/{run}", degrees: if sign == "-" { -degrees } else { degrees } }
}

// The smaller angle between the wanted line and this one.
fn Wanted.angle_to(self, run: F64, rise: F64) -> F64 {
  (x, y) = (@degrees.to_radians().cos(), @degrees.to_radians().sin())
  (x * rise - y * run).abs().atan2((x * run + y * rise).abs()).to_degrees()
}

data Standing { parts: Int, miss: F64, length: F64 }

fn standing(option: Option, wanted: Wanted) -> Standing {
  [first, .., last] = option.brace.pins() else panic("a brace has a pin at each end")
  (from, to) = (first.shaft.spot(), last.shaft.spot())
  run = F64(to.x) / F64(to.per) - F64(from.x) / F64(from.per)
  rise = F64(to.y) / F64(to.per) - F64(from.y) / F64(from.per)

  var miss = wanted.angle_to(run, rise)
  if wanted.text[0].is_digit() { miss = min(miss, wanted.angle_to(-run, rise)) }
  Standing {
    parts: option.brace.beams().size + option.brace.pins().size,
    miss,
    length: run.hypot(rise),
  }
}

// Floats that differ by less than this stand for the same number.
const noise = 1e-9

fn Standing.may_precede(self, next: Standing) -> Bool {
  if @parts != next.parts { return @parts < next.parts }
  if (@miss - next.miss).abs() > noise { return @miss < next.miss }
  @length > next.length - noise
}

fn expect_ranked(sample: Sample, wanted: Wanted, every_place: Bool) {
  request = Request { ..sample.request(wanted.text), every_place }
  found = find_options(sample.frame, request)
  for at in 1..found.size {
    (earlier, later) = (standing(found[at - 1], wanted), standing(found[at], wanted))
    sample.check(earlier.may_precede(later), "{later} before {earlier} for {wanted.text}")
  }

  // A shorter listing has the best ones.
  top = 1 + found.size / 2
  expect find_options(sample.frame, Request { ..request, top }) == found.first_items(top)
}

test "random frames' options are ranked by parts, then slope, then length" {
  set_time_limit(120s)
  wanted = each(
    ratio("", 0, 1),
    ratio("", 1, 1),
    ratio("+", 3, 4),
    ratio("-", 3, 4),
    ratio("+", 1, 0),
    Wanted { text: "30deg", degrees: 30.0 },
    Wanted { text: "+22.5deg", degrees: 22.5 },
    Wanted { text: "-80deg", degrees: -80.0 },
  )

  for layout in Layout.all {
    for seed in 0..200 { expect_ranked(Sample(layout, seed), wanted, seed % 2 == 0) }
  }
}

fn large_corner(spare_beams: Str) -> Sample {
  text = """
    {corner.replace("9 holes", "25 holes")}
    spare {spare_beams}
    spare 4 pins of 2 layers
    spare 1 pin of 3 layers
    """

  Sample { text, frame: read_frame(text), start: 0, end: 1 }
}

test "of two options that miss the slope equally on either side, the longer is first" {
  // A slope of 1/2 is exactly halfway between 3/4 and 7/24.
  sample = large_corner("1 beam of 31 holes")
  shifts = find_options(sample.frame, sample.request("1/2"))
    .map(option => (-option.shift.run / 2, option.shift.rise / 2))
  expect shifts
      .filter(((run, rise)) => 3 * run == 4 * rise or 7 * run == 24 * rise)
      .map(((run, rise)) => (run * run + rise * rise).isqrt())
    == [30, 25, 25, 20, 15, 10, 5]
}

test "a large frame's options are ranked for every small ratio" {
  set_time_limit(120s)
  sample = large_corner("2 beams of 14 holes")
  sign = each("", "+", "-")
  for rise in 1..=4 {
    for run in 1..=4 { expect_ranked(sample, ratio(sign, rise, run), false) }
  }
}
