// Small random frames, each of four beams, and two members to join.

import random
import ./frame { Frame, read_frame }
import ./grid { steps_text }
import ./search { Request }
import ./slope { parse_slope }

pub data Sample { text: Text, frame: Frame, start: Size, end: Size }

pub fn Sample.new(seed: Int) -> Sample {
  var rng = random.new(u64(seed))
  text = scattered_frame(edit rng)
  start = rng.below(4)
  Sample { text, frame: read_frame(text), start, end: (start + 1 + rng.below(3)) % 4 }
}

// Asks for the whole of the default listing.
pub fn Sample.request(self, slope: Str = "30deg") -> Request {
  Request {
    start: @start,
    end: @end,
    slope: parse_slope(slope) else panic("it isn't a slope"),
    top: 1000,
  }
}

// Tests compare this along with their results, so that a failure shows the frame.
pub fn Sample.label(self) -> Text { "{@frame.names[@start]} to {@frame.names[@end]} in\n{@text}" }

fn random_beam(edit rng: random.Rng, name: Str) -> Text {
  (run, rise) =
    rng.choice([(1, 0), (1, 0), (0, 1), (0, 1), (3, 4), (-4, 3)]) else panic("there are some")
  unit = if rng.below(4) == 0 { 1 } else { 2 }
  (x, y) = (rng.below(8 / unit) * unit, rng.below(8 / unit) * unit)
  "beam {name} {2 + rng.below(4)} {random_spacing(edit rng)} hole 1 at {steps_text(x)} {steps_text(y)}"
    + " toward {steps_text(x + run)} {steps_text(y + rise)} layer {1 + rng.below(3)}"
}

fn random_spacing(edit rng: random.Rng) -> Str {
  if rng.below(4) == 0 { "half-step holes" } else { "holes" }
}

fn can_read(text: Str) -> Bool {
  _ = read_frame(text) catch _ { return false }
  true
}

// Four beams that lie anywhere, and are often pinned where they cross.
fn scattered_frame(edit rng: random.Rng) -> Text {
  var text = "", count = 0
  while count < 4 {
    line = random_beam(edit rng, "b{count}")
    if can_read(text + line) {
      text.add("{line}\n")
      count += 1
    }
  }

  for _ in 0..100 {
    line = "pin b{rng.below(4)} {1 + rng.below(5)} to b{rng.below(4)} {1 + rng.below(5)}"
    if can_read(text + line) { text.add("{line}\n") }
  }

  for _ in 0..3 {
    text.add("spare 1 beam of {3 + rng.below(5)} {random_spacing(edit rng)}\n")
  }

  text + "spare {1 + rng.below(4)} pins of 2 layers\nspare {rng.below(3)} pins of 3 layers\n"
}
