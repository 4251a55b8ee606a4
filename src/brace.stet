// A frame with a brace added. This is the only way to make one, so whatever the search proposes has
// to fit, and has to be in stock.

import ./assembly { Assembly, Hole, Pin }
import ./beams { Beam, PinLength }
import ./frame { Frame }
import ./parts { Part }

// The brace's own beams and pins come after the frame's.
pub type Brace {
  pub readonly assembly: Assembly,
  pub readonly frame_beams: Size,
  pub readonly frame_pins: Size,
}
  claim @frame_beams <= @assembly.beams.size and @frame_pins <= @assembly.pins.size

pub fn Brace.beams(self) -> [Beam] { @assembly.beams[@frame_beams..] }

pub fn Brace.pins(self) -> [Pin] { @assembly.pins[@frame_pins..] }

// An item for each piece that the brace takes.
pub fn Brace.parts(self) -> List<Part> {
  @beams().map(beam => Part.beam(beam.size)) + @pins().map(pin => pin.shaft.part())
}

// The frame is left as it was, and the student owns every beam and pin that's added to it. A pin
// has extra length only if that was asked for.
pub spec fn Brace.suits(self, frame: Frame) -> Bool {
  @assembly.beams[..@frame_beams] == frame.assembly.beams
    and @assembly.pins[..@frame_pins] == frame.assembly.pins
    and (every beam in @beams() {
      @beams().count(other => other.size == beam.size) <= frame.spares.count(:beam(beam.size))
    })
    and (every pin in @pins() {
      @pins().count(other => other.shaft.part() == pin.shaft.part())
        <= frame.spares.count(pin.shaft.part())
    })
    and (frame.spares.long_pins or every pin in @pins() { is_exact(pin, @assembly.beams) })
}

// It's just as long as the layers that it joins and crosses.
spec fn is_exact(pin: Pin, beams: [Beam]) -> Bool {
  first = beams.get(pin.from.beam) else return false
  second = beams.get(pin.to.beam) else return false
  pin.shaft.part() == :pin((first.layer - second.layer).abs() + 1)
}

// The new parts make a chain between those two beams of the frame. Either one beam is pinned to
// both, or two beams are pinned to one each, and to each other. There are no other new parts.
pub spec fn Brace.joins(self, start: Size, end: Size) -> Bool {
  pins = @pins()
  first = @frame_beams
  last = if pins.size == 2 { first } else { first + 1 }
  start < first
    and end < first
    and pins.size >= 2
    and @assembly.beams.size == last + 1
    and connects(pins[0], start, first)
    and connects(pins[pins.size - 1], end, last)
    and every at in 1..pins.size - 1 { connects(pins[at], first, last) }
}

spec fn connects(pin: Pin, from: Int, to: Int) -> Bool {
  pin.from.beam == from and pin.to.beam == to
}

pub type OutOfStock {}

// A pin is longer than it has to be, and --long-pins wasn't given.
pub type StandInNotAllowed {}

// Two holes to pin, and the length of the pin to use. A hole's `beam` counts the frame's beams
// first, and then the new ones.
pub data Link { from: Hole, to: Hole, length: PinLength }

pub fn link_of(pin: Pin) -> Link {
  Link { from: pin.from, to: pin.to, length: pin.shaft.length() }
}

pub fn attach(frame: Frame, beams: [Beam], pins: [Link]) -> Brace {
  claim if succeeds { result.suits(frame) }

  // It adds just what it's given.
  claim if succeeds {
    result.beams() == beams
      and result.pins().size == pins.size
      and every at, pin in result.pins() { link_of(pin) == pins[at] }
  }

  var assembly = frame.assembly
  for beam in beams { assembly.add_beam(beam) }

  for pin in pins { assembly.add_pin(pin.from, pin.to, pin.length) }

  brace = Brace {
    assembly,
    frame_beams: frame.assembly.beams.size,
    frame_pins: frame.assembly.pins.size,
  }

  if not frame.spares.covers(brace.parts()) { fail OutOfStock {} }
  if not frame.spares.long_pins and brace.pins().any(pin => brace.assembly.extra_length(pin) != 0) {
    fail StandInNotAllowed {}
  }

  // A seated pin starts at its lower layer, so one with no extra length is exact.
  prove frame.spares.long_pins or every pin in brace.pins() { is_exact(pin, brace.assembly.beams) }
  brace
}

// The names of all the beams, with unused ones for the brace's.
pub fn names_with(frame: Frame, brace: Brace) -> List<Text> {
  var names = frame.names, number = 1
  for _ in brace.beams() {
    while names.has("brace{number}") { number += 1 }
    names.push("brace{number}")
  }

  names
}

// The frame once the brace is a part of it, and no longer among the spares.
pub fn braced(frame: Frame, brace: Brace) -> Frame {
  Frame {
    assembly: brace.assembly,
    names: names_with(frame, brace),
    spares: frame.spares.without(brace.parts()),
  }
}
