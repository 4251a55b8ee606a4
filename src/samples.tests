// Frames with two members to join, and linkages. The random ones are small.

import random
import ./frame { Frame, read_frame }
import ./grid { Point, steps_text, triangles_up_to }
import ./helpers { asking }
import ./search { Request }

// A random one has four beams.
pub data Sample { text: Text, frame: Frame, start: Size, end: Size }

pub type Layout = scattered | rails

pub fn Sample.new(layout: Layout, seed: Int) -> Sample {
  var rng = random.new(u64(seed))
  text = match layout {
    :scattered => scattered_frame(edit rng)
    :rails => rails_frame(edit rng)
  }

  frame = read_frame(text)
  var members = [0, 1, 2, 3].filter(at => not frame.names[at].starts_with("block"))
  rng.shuffle(edit members)
  Sample { text, frame, start: members[0], end: members[1] }
}

// Asks for the whole of the default listing.
pub fn Sample.request(self, slope: Str = "30deg") -> Request {
  Request { ..asking(slope), start: @start, end: @end }
}

// Fails the test unless the fact holds, and shows the frame.
pub fn Sample.check(self, holds: Bool, fact: Str) {
  if not holds {
    panic("expected {fact}, from {@frame.names[@start]} to {@frame.names[@end]} in {@text}")
  }
}

fn random_beam(edit rng: random.Rng, name: Str) -> Text {
  (run, rise) =
    rng.choice([(1, 0), (1, 0), (0, 1), (0, 1), (3, 4), (-4, 3)]) else panic("there are some")
  unit = if rng.below(4) == 0 { 1 } else { 2 }
  (x, y) = (rng.below(8 / unit) * unit, rng.below(8 / unit) * unit)
  "beam {name} {2 + rng.below(4)} {random_spacing(edit rng)} hole 1 at {steps_text(x)} {steps_text(y)}"
    + " toward {steps_text(x + run)} {steps_text(y + rise)} layer {1 + rng.below(3)}"
}

fn random_spacing(edit rng: random.Rng) -> Str {
  if rng.below(4) == 0 { "half-step holes" } else { "holes" }
}

fn can_read(text: Str) -> Bool {
  _ = read_frame(text) catch _ { return false }
  true
}

// Four beams that lie anywhere, and are often pinned where they cross.
fn scattered_frame(edit rng: random.Rng) -> Text {
  var text = "", count = 0
  while count < 4 {
    line = random_beam(edit rng, "b{count}")
    if can_read(text + line) {
      text.add("{line}\n")
      count += 1
    }
  }

  for _ in 0..100 {
    line = "pin b{rng.below(4)} {1 + rng.below(5)} to b{rng.below(4)} {1 + rng.below(5)}"
    if can_read(text + line) { text.add("{line}\n") }
  }

  for _ in 0..3 {
    text.add("spare 1 beam of {3 + rng.below(5)} {random_spacing(edit rng)}\n")
  }

  text + "spare {1 + rng.below(4)} pins of 2 layers\nspare {rng.below(3)} pins of 3 layers\n"
}

// Two parallel members, along which a brace can slide, and two short beams that get in its way.
fn rails_frame(edit rng: random.Rng) -> Text {
  var text = rail_beams(edit rng)
  while not can_read(text) { text = rail_beams(edit rng) }

  for _ in 0..2 {
    text.add("spare {rng.below(3)} beams of {3 + rng.below(5)} holes\n")
  }

  text.add("spare {rng.below(3)} beams of {4 + rng.below(6)} half-step holes\n")
  for layers in 2..=4 {
    text.add("spare {rng.below(8 - layers)} pins of {layers} layers\n")
  }

  text
}

fn rail_beams(edit rng: random.Rng) -> Text {
  gap = rng.choice([3, 4, 6, 6, 8, 8, 10, 12]) else panic("there are some")
  var lines: List<Text> = [
    level_beam("low", 4 + rng.below(3), 0, 0, 1 + rng.below(4)),
    level_beam("high", 4 + rng.below(3), rng.below(9) - 4, gap, 1 + rng.below(4)),
  ]

  for name in ["block1", "block2"] {
    lines.push(level_beam(name, 2, rng.below(14) - 3, rng.below(gap + 7) - 3, 1 + rng.below(5)))
  }

  rng.shuffle(edit lines)
  lines.join("")
}

// The position is in half steps.
fn level_beam(name: Str, holes: Int, x: Int, y: Int, layer: Int) -> Text {
  "beam {name} {holes} holes hole 1 at {steps_text(x)} {steps_text(y)}"
    + " toward {steps_text(x + 1)} {steps_text(y)} layer {layer}\n"
}

// Frames whose braces have pins close together, in drawings of many scales. The members come first.
pub fn crowded_samples() -> List<Sample> {
  var texts = List<Text>()

  // Splices in every direction, whose beams are only just long enough.
  for triangle in triangles_up_to(53) {
    holes = triangle.length / 2 + 2
    texts.push(
      level_beam("low", 2, 0, 0, 1)
        + level_beam("high", 2, triangle.shift.run, triangle.shift.rise, 4)
        + "spare 2 beams of {holes} half-step holes\nspare 4 pins of 2 layers\n"
    )
  }

  // Small braces of each kind, whose long beams shrink the drawing.
  for holes in [14, 49, 99, 300, 1000] {
    for pins in ["", "spare 2 pins of 3 layers"] {
      texts.push("""
        beam base: 11 half-step holes, hole 1 at (0, 0), toward (1, 0), layer 1
        beam mast: 11 half-step holes, hole 1 at (0, 0), toward (0, 1), layer 2
        spare 2 beams of {holes} half-step holes
        spare 4 pins of 2 layers
        {pins}
        """)
    }
  }

  texts.map(text => Sample { text, frame: read_frame(text), start: 0, end: 1 })
}

// The frame's holes that are on the grid.
fn grid_holes(text: Str) -> List<Point> {
  read_frame(text).assembly.beams.flat_map(beam => {
    List.filled_by(beam.size.holes, at => at + 1).filter_map(hole => beam.spot(hole).point())
  })
}

// A beam that mostly starts at one of the holes, and often reaches another.
fn link_line(edit rng: random.Rng, name: Str, holes: [Point]) -> Text {
  anywhere = Point { x: rng.below(9), y: rng.below(9) }
  from = if rng.below(8) == 0 { anywhere } else { rng.choice(holes) else anywhere }
  (run, rise) = rng.choice([(8, 0), (-8, 0), (0, 8), (0, -8), (0, 6), (6, 8), (-8, 6)])
    else panic("there are some")
  free = Point { x: from.x + run, y: from.y + rise }
  reachable = holes.filter(hole => from.shift_to(hole).triangle() is some(way) and way.length <= 13)
  to = if rng.below(2) == 0 { free } else { rng.choice(reachable) else free }
  length = from.shift_to(to).triangle()?.length else panic("it's along a triangle")
  size = if length % 2 == 0 and rng.below(6) > 0 {
    "{length / 2 + 1 + rng.below(6)} holes"
  } else {
    "{length + 1} half-step holes"
  }

  "beam {name}: {size}, hole 1 at {from}, toward {to}, layer {2 + rng.below(4)}\n"
}

// A frame of two to seven beams, which are mostly pinned where their holes line up. Some pins pass
// through a third beam, and some hinges are in a line. The spares often run out.
pub fn linkage(seed: Int) -> Text {
  var rng = random.new(u64(seed)), text = ""
  count = 2 + rng.below(6)
  for at in 0..count {
    holes = grid_holes(text)
    var line = link_line(edit rng, "b{at}", holes)
    while not can_read(text + line) { line = link_line(edit rng, "b{at}", holes) }
    text.add(line)
  }

  beams = read_frame(text).assembly.beams
  for later, beam in beams {
    for earlier, other in beams[..later] {
      for hole in 1..=beam.size.holes {
        other_hole = other.hole_at(beam.spot(hole)) else continue
        line = "pin b{earlier} {other_hole} to b{later} {hole}\n"
        if rng.below(4) > 0 and can_read(text + line) { text.add(line) }
      }
    }
  }

  plenty = 1 + 3 * rng.below(2)
  for _ in 0..3 {
    text.add(
      "spare {rng.below(4 * plenty)} beams of {4 + rng.below(8)} {random_spacing(edit rng)}\n"
    )
  }

  for layers in 2..=4 {
    text.add("spare {rng.below(32 * plenty / layers)} pins of {layers} layers\n")
  }

  text
}

// The same frame, with some of its pins made longer where there's room.
pub fn with_longer_pins(text: Str, seed: Int) -> Text {
  var rng = random.new(u64(seed)), lines = text.lines().map(line => "{line}\n")
  for at, line in text.lines() {
    if not line.starts_with("pin ") { continue }

    lines[at] = "{line}, {2 + rng.below(4)} layers long\n"
    if not can_read(lines.join("")) { lines[at] = "{line}\n" }
  }

  lines.join("")
}

// Replaces the spare pins with about that many, of mixed lengths.
fn with_few_pins(text: Str, seed: Int, count: Int) -> Text {
  var rng = random.new(u64(seed) + 1)
  var lines = text.lines().filter(line => not line.contains(" pins of ")).map(line => "{line}\n")
  for _ in 0..count + rng.below(2) {
    length = rng.choice([2, 2, 3, 3, 3, 4]) else panic("there are some")
    lines.push("spare 1 pins of {length} layers\n")
  }

  lines.join("")
}

// Two short rails that the spare beams can just span, with few pins, which may stand in. Two more
// beams are often where a pin's extra length would be.
pub fn short_of_pins(seed: Int) -> Sample {
  var rng = random.new(u64(seed))
  (run, rise, holes, spacing) = rng.choice([
    (3, 4, 4, "half-step holes"),
    (4, 3, 5, "half-step holes"),
    (6, 8, 4, "holes"),
    (8, 6, 4, "holes"),
    (6, 8, 5, "holes"),
  ]) else panic("there are some")

  var text = ""
  while text.is_empty() or not can_read(text) {
    text = level_beam("low", 2 + rng.below(2), 0, 0, 1 + rng.below(3))
      + level_beam("high", 2 + rng.below(2), run, rise, 1 + rng.below(3))
    for name in ["block1", "block2"] {
      share = rng.below(3)
      (x, y) = (share * run / 2 + rng.below(7) - 3, share * rise / 2 + rng.below(3) - 1)
      text.add(level_beam(name, 2, x, y, 2 + rng.below(4)))
    }
  }

  for _ in 0..2 + rng.below(2) {
    text.add("spare 1 beam of {holes + rng.below(3)} {spacing}\n")
  }

  text = with_few_pins(text, seed, 4)
  Sample { text, frame: read_frame(text, long_pins: true), start: 0, end: 1 }
}

// A linkage with few short pins to spare or none, and some of whose own pins have extra length.
pub fn linkage_short_of_pins(seed: Int) -> Text {
  text = with_few_pins(with_longer_pins(linkage(seed), seed), seed, 4 + seed % 16)
  if seed % 3 == 0 { text } else { text.replace("pins of 2", "pins of 3") }
}
