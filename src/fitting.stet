// Picks spare beams for a brace, and slides them until they're clear of everything else.

import ./assembly { Assembly, Hole }
import ./beams { Beam, HoleNumber, Layer, Shaft }
import ./brace { Brace, attach }
import ./frame { Frame }
import ./grid { Line, Offset, Point }
import ./parts { BeamSize }

// A member's hole that's on the grid, where a brace could be pinned.
pub data Anchor { hole: Hole, point: Point, layer: Layer }

// Where one beam of a brace lies. Its line starts at its anchor, and it needs a hole there and at
// each of its joints, which are in order of their distance.
pub data Leg { anchor: Anchor, line: Line, joints: List<Offset> }

fn Leg.reach(self) -> Offset { @joints.last() else panic("a leg has a joint") }

fn Leg.anchor_shaft(self, layer: Layer) -> Shaft { Shaft.between(@line, 0, @anchor.layer, layer) }

// A new pin touches none of the frame's beams but its own member. It doesn't even pass through a
// hole, since that would fasten a beam that the student didn't name.
fn has_room_for_pin(frame: Assembly, shaft: Shaft, member: Size?) -> Bool {
  for position, beam in frame.beams {
    if position != member and beam.meets(shaft) { return false }
  }

  frame.shaft_clash(shaft) is none
}

// A new beam is kept off the frame's pins altogether, so that none has to be pulled out.
fn has_room_for_beam(frame: Assembly, beam: Beam) -> Bool {
  not frame.beams.any(other => other.overlaps(beam))
    and not frame.pins.any(pin => beam.meets(pin.shaft))
}

// Starts with the beam's first hole on the anchor, and slides it back a hole at a time.
fn place(frame: Assembly, leg: Leg, size: BeamSize, layer: Layer) -> Beam? {
  pitch = size.spacing.halves
  if leg.joints.any(joint => joint % pitch != 0) { return none }

  for origin_hole in 1..=size.holes - leg.reach() / pitch {
    beam = Beam { size, line: leg.line, origin_hole, layer }
    if has_room_for_beam(frame, beam) { return beam }
  }

  none
}

fn hole_of(beam: Beam, position: Size, offset: Offset) -> Hole {
  number: HoleNumber = beam.origin_hole + offset / beam.size.spacing.halves
  Hole { beam: position, number }
}

fn attach_fitted(frame: Frame, beams: [Beam], pins: [(Hole, Hole)]) -> Brace {
  claim result.suits(frame)

  attach(frame, beams, pins) catch e { panic("a fitted brace was refused: {e}") }
}

// Fits the shortest beam that will do, from the leg's anchor to `end`, which is at its one joint.
pub fn fit_one(frame: Frame, leg: Leg, end: Anchor, layer: Layer) -> Brace? {
  claim if result is some(brace) { brace.suits(frame) }

  end_shaft = Shaft.between(leg.line, leg.reach(), end.layer, layer)
  if not has_room_for_pin(frame.assembly, leg.anchor_shaft(layer), leg.anchor.hole.beam)
      or not has_room_for_pin(frame.assembly, end_shaft, end.hole.beam) {
    return none
  }

  position = frame.assembly.beams.size
  for size in frame.spares.beam_sizes() {
    beam = place(frame.assembly, leg, size, layer) else continue
    pins = [
      (leg.anchor.hole, hole_of(beam, position, 0)),
      (end.hole, hole_of(beam, position, leg.reach())),
    ]
    return attach_fitted(frame, [beam], pins)
  }

  none
}
