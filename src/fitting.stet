// Picks spare beams for a brace, and slides them until they're clear of everything else.

import ./assembly { Assembly, Hole }
import ./beams { Beam, HoleNumber, Layer, PinLength, Shaft }
import ./brace { Brace, Link, attach }
import ./clearance { Segment, are_apart }
import ./frame { Frame }
import ./grid { Line, Offset, Point, Shift, halves_per_step }
import ./layers { Layering }
import ./parts { BeamSize }

// A member's hole that's on the grid, where a brace could be pinned. `along` is the member's
// direction.
pub data Anchor { hole: Hole, point: Point, layer: Layer, along: Shift }

// Where one beam of a brace lies. Its line starts at its anchor, and it needs a hole there and at
// each of its joints, which are in order of their distance.
pub data Leg { anchor: Anchor, line: Line, joints: List<Offset> } where joints.size > 0

pub fn Leg.reach(self) -> Offset { @joints[@joints.size - 1] }

fn Leg.anchor_shaft(self, layer: Layer, length: PinLength) -> Shaft {
  Shaft.between(@line, 0, @anchor.layer, layer).with_length(length)
}

// A new pin touches none of the frame's beams but its own member. It doesn't even pass through a
// hole, since that would fasten a beam that the student didn't name.
pub fn has_room_for_pin(frame: Assembly, shaft: Shaft, member: Size?) -> Bool {
  for position, beam in frame.beams {
    if position != member and beam.meets(shaft) { return false }
  }

  frame.shaft_clash(shaft) is none
}

// A new beam is kept off the frame's pins altogether, so that none has to be pulled out.
fn has_room_for_beam(frame: Assembly, beam: Beam) -> Bool {
  not frame.beams.any(other => other.overlaps(beam))
    and not frame.pins.any(pin => beam.meets(pin.shaft))
}

// Starts with the beam's first hole on the anchor, and slides it back a hole at a time. `passing`
// is the other leg's pin, if there's one.
fn place(frame: Assembly, leg: Leg, size: BeamSize, layer: Layer, passing: Shaft?) -> Beam? {
  pitch = size.spacing.halves
  if leg.joints.any(joint => joint % pitch != 0) { return none }

  for origin_hole in 1..=size.holes - leg.reach() / pitch {
    beam = Beam { size, line: leg.line, origin_hole, layer }
    if passing is some(shaft) and beam.meets(shaft) { continue }
    if has_room_for_beam(frame, beam) { return beam }
  }

  none
}

// Whether something lies across the part of the leg that any beam would have to cover.
pub fn is_cut_off(frame: Assembly, line: Line, reach: Offset, layer: Layer) -> Bool {
  needed = Segment { line, start: 0, end: reach }
  frame.beams.any(
    beam => beam.layer == layer and not are_apart(beam.middle(), needed, halves_per_step)
  )
}

// Places the two shortest sizes that will do. The second is for when the other leg needs the first.
fn shortest_beams(frame: Frame, leg: Leg, layer: Layer, passing: Shaft?) -> List<Beam> {
  if is_cut_off(frame.assembly, leg.line, leg.reach(), layer) { return [] }

  var beams = List<Beam>()
  for size in frame.spares.beam_sizes() {
    beams.push(place(frame.assembly, leg, size, layer, passing) else continue)
    if beams.size == 2 { break }
  }

  beams
}

fn hole_of(beam: Beam, position: Size, offset: Offset) -> Hole {
  number: HoleNumber = beam.origin_hole + offset / beam.size.spacing.halves
  Hole { beam: position, number }
}

// Beams that are clear of the frame, and the holes to pin, from one member to the other.
pub data Fit { beams: List<Beam>, pins: List<Link> }

fn Fit.beam_length(self) -> Int { @beams.sum(beam => beam.size.span()) }

// What `Brace.joins` asks for, before the parts are attached.
pub spec fn Fit.links(self, frame: Frame, start: Hole, end: Hole) -> Bool {
  first = frame.assembly.beams.size
  last = if @pins.size == 2 { first } else { first + 1 }
  @pins.size >= 2
    and first + @beams.size == last + 1
    and @pins[0].from == start
    and @pins[0].to.beam == first
    and @pins[@pins.size - 1].from == end
    and @pins[@pins.size - 1].to.beam == last
    and every at in 1..@pins.size - 1 { @pins[at].from.beam == first and @pins[at].to.beam == last }
}

pub fn Fit.attach_to(self, frame: Frame) -> Brace {
  claim result.suits(frame)
  claim result.pins().size == @pins.size

  // A fit that links two holes of the frame becomes a brace whose end pins are in those holes.
  claim every start: Hole {
    every end: Hole {
      if @links(frame, start, end)
          and frame.assembly.beams.get(start.beam) is some(first)
          and frame.assembly.beams.get(end.beam) is some(second) {
        result.joins(start.beam, end.beam)
          and result.pins()[0].shaft.spot() == first.spot(start.number)
          and result.pins()[@pins.size - 1].shaft.spot() == second.spot(end.number)
      }
    }
  }

  attach(frame, @beams, @pins) catch e { panic("a fitted brace was refused: {e}") }
}

// Fits the shortest beam that will do, from the leg's anchor to `end`, which is at its one joint.
// `lengths` are those of the pins, from A on.
pub fn fit_one(frame: Frame, leg: Leg, end: Anchor, layer: Layer, lengths: [PinLength]) -> Fit? {
  claim if result is some(fit) { fit.links(frame, leg.anchor.hole, end.hole) }

  start_shaft = leg.anchor_shaft(layer, lengths[0])
  end_shaft = Shaft.between(leg.line, leg.reach(), end.layer, layer).with_length(lengths[1])
  if not has_room_for_pin(frame.assembly, start_shaft, leg.anchor.hole.beam)
      or not has_room_for_pin(frame.assembly, end_shaft, end.hole.beam) {
    return none
  }

  beam = try shortest_beams(frame, leg, layer, none).first()
  position = frame.assembly.beams.size
  Fit {
    beams: [beam],
    pins: [
      Link { from: leg.anchor.hole, to: hole_of(beam, position, 0), length: lengths[0] },
      Link { from: end.hole, to: hole_of(beam, position, leg.reach()), length: lengths[1] },
    ],
  }
}

// Two legs, one from each member. They meet at their joints, which one lists in the reverse order
// of the other.
pub data Route { first: Leg, second: Leg }

pub spec fn Fit.follows(self, frame: Frame, route: Route) -> Bool {
  @links(frame, route.first.anchor.hole, route.second.anchor.hole)
    and @pins.size == route.first.joints.size + 2
}

// Fits the pair of beams that's the shortest in all.
fn fit_two(frame: Frame, route: Route, layering: Layering, lengths: [PinLength]) -> Fit? {
  claim if result is some(fit) { fit.follows(frame, route) }

  first_shaft = route.first.anchor_shaft(layering.first, lengths[0])
  second_shaft = route.second.anchor_shaft(layering.second, lengths[lengths.size - 1])
  if not has_room_for_pin(frame.assembly, first_shaft, route.first.anchor.hole.beam)
      or not has_room_for_pin(frame.assembly, second_shaft, route.second.anchor.hole.beam) {
    return none
  }

  if first_shaft.hits(second_shaft) { return none }

  var shafts: List<Shaft> = [first_shaft, second_shaft]
  for at, joint in route.first.joints {
    shaft = Shaft.between(route.first.line, joint, layering.first, layering.second)
      .with_length(lengths[at + 1])
    if shafts.any(other => other.hits(shaft)) or not has_room_for_pin(frame.assembly, shaft, none) {
      return none
    }

    shafts.push(shaft)
  }

  var fits = List<Fit>()
  for first in shortest_beams(frame, route.first, layering.first, second_shaft) {
    for second in shortest_beams(frame, route.second, layering.second, first_shaft) {
      if frame.spares.covers([:beam(first.size), :beam(second.size)]) {
        pins = route.pins(first, second, frame.assembly.beams.size, lengths)
        fits.push(Fit { beams: [first, second], pins })
      }
    }
  }

  fits.min_by(fit => fit.beam_length())
}

// Chooses among routes whose shapes are equally good: by their layers first, then their beams, and
// then the order of their pins. It returns the pins' extra length too.
pub fn best_fit(frame: Frame, routes: [Route], layerings: [Layering]) -> (Fit, Int)? {
  claim if result is some((fit, _)) {
    any route in routes { fit.follows(frame, route) }
  }

  sizes = frame.spares.beam_sizes()
  for layering in layerings {
    var best: Fit? = none
    for lengths in layering.pins.orders() {
      for route in routes {
        to_beat = best?.beam_length() else Int.max_value()
        if route.first.least_span(sizes) + route.second.least_span(sizes) >= to_beat { continue }

        fit = fit_two(frame, route, layering, lengths) else continue
        if fit.beam_length() < to_beat { best = fit }
      }
    }

    if best is some(fit) { return (fit, layering.pins.extra) }
  }

  none
}

// No beam that's fitted to the leg is shorter than this. `sizes` has the shortest first.
fn Leg.least_span(self, sizes: [BeamSize]) -> Int {
  sizes.first_where(size => size.span() >= @reach())?.span() else @reach()
}

// Lists the pins from one member to the other. `position` is where the first beam will be.
fn Route.pins(self, first: Beam, second: Beam, position: Size, lengths: [PinLength]) -> List<Link> {
  claim result.size == @first.joints.size + 2
  claim result[0].from == @first.anchor.hole and result[0].to.beam == position
  claim result.last() is some(last)
    and last.from == @second.anchor.hole
    and last.to.beam == position + 1
  claim every at in 1..result.size - 1 {
    result[at].from.beam == position and result[at].to.beam == position + 1
  }

  var pins = List<Link>()
  pins.push(Link { from: @first.anchor.hole, to: hole_of(first, position, 0), length: lengths[0] })
  far_joints = @second.joints.reversed()
  for at, joint in @first.joints {
    to = hole_of(second, position + 1, far_joints[at])
    pins.push(Link { from: hole_of(first, position, joint), to, length: lengths[at + 1] })
  }

  to = hole_of(second, position + 1, 0)
  pins.push(Link { from: @second.anchor.hole, to, length: lengths[pins.size] })
  pins
}
