// Measures the room for a brace between two holes. A search may turn down millions of places, and
// this is much quicker than sliding each spare beam along each of them, with each choice of pins.

import ./assembly { Assembly }
import ./beams { Layer, PinLength, Shaft }
import ./clearance { Segment, are_apart }
import ./fitting { Anchor, Leg, Route, has_room_for_pin, is_cut_off }
import ./frame { Frame }
import ./grid { Line, Offset, halves_per_step }
import ./layers { Layering, layers_for_one, layers_reached_from, length_between }
import ./parts { BeamSize }
import ./routes { Arm, Ends, line_toward, shared_holes }

// Shortens the stretch from the line's origin to `end`, until it's clear of the obstacle or has no
// length.
fn shorten(line: Line, end: Offset, obstacle: Segment) -> Offset {
  if are_apart(obstacle, Segment { line, start: 0, end }, halves_per_step) { return end }

  var clear: Offset = 0, blocked = end
  while (blocked - clear).abs() > 1 {
    middle = (clear + blocked) / 2
    if are_apart(obstacle, Segment { line, start: 0, end: middle }, halves_per_step) {
      clear = middle
    } else {
      blocked = middle
    }
  }

  clear
}

// How far a beam on that layer could run from the line's origin, up to `limit`, which is negative
// for the way back.
fn clear_run(frame: Assembly, line: Line, layer: Layer, limit: Offset) -> Offset {
  var end = limit
  for beam in frame.beams {
    if beam.layer == layer { end = shorten(line, end, beam.middle()) }
  }

  for pin in frame.pins {
    if pin.shaft.low <= layer <= pin.shaft.high { end = shorten(line, end, pin.shaft.middle()) }
  }

  end
}

// The room for a beam that's pinned at an anchor, as distances along its line.
data Berth { pin: Shaft, behind: Int, ahead: Int }

// The line starts at the anchor, and `longest` is the span of the longest spare beam.
fn berth_at(
  frame: Assembly,
  anchor: Anchor,
  line: Line,
  layer: Layer,
  pin_length: PinLength,
  longest: Offset,
) -> Berth? {
  pin = Shaft.between(line, 0, anchor.layer, layer).with_length(pin_length)
  if not has_room_for_pin(frame, pin, anchor.hole.beam) { return none }

  Berth {
    pin,
    behind: -clear_run(frame, line, layer, -longest),
    ahead: clear_run(frame, line, layer, longest),
  }
}

// The same berth with a pin that may be longer, if there's room for that.
fn Berth.with_pin(self, frame: Assembly, anchor: Anchor, length: PinLength) -> Berth? {
  pin = @pin.with_length(length)
  if pin.high > @pin.high and not has_room_for_pin(frame, pin, anchor.hole.beam) { return none }
  Berth { ..self, pin }
}

// How far ahead a beam of that size gets, if it's slid back no more than it has to be.
fn Berth.reach(self, size: BeamSize) -> Int? {
  reach = min(size.span(), @ahead - @ahead % size.spacing.halves)
  if size.span() - reach <= @behind { reach } else { none }
}

pub fn has_room_for_single(frame: Frame, ends: Ends) -> Bool {
  line = line_toward(ends.start, ends.end)
  length = line.heading.length
  sizes = frame.spares.beam_sizes()
    .filter(size => size.span() >= length and length % size.spacing.halves == 0)
  longest = sizes.last()?.span() else return false
  for (layer, pins) in layers_for_one(ends.start.layer, ends.end.layer, frame.spares) {
    // This turns down most places in a crowded frame, and takes the least time.
    if is_cut_off(frame.assembly, line, length, layer) { continue }

    for lengths in pins.orders() {
      far_pin = Shaft.between(line, length, ends.end.layer, layer).with_length(lengths[1])
      if not has_room_for_pin(frame.assembly, far_pin, ends.end.hole.beam) { continue }

      berth = berth_at(frame.assembly, ends.start, line, layer, lengths[0], longest) else continue
      if sizes.any(size => berth.reach(size) is some(reach) and reach >= length) { return true }
    }
  }

  false
}

// Each has the shortest pin that reaches its layer.
fn berths_by_layer(frame: Frame, anchor: Anchor, line: Line, longest: Offset) -> Map<Layer, Berth> {
  var berths = Map<Layer, Berth>()
  for (layer, pin_length) in layers_reached_from(anchor.layer, frame.spares) {
    berths[layer] = berth_at(frame.assembly, anchor, line, layer, pin_length, longest) else continue
  }

  berths
}

// How far ahead any of the sizes gets.
fn Berth.farthest(self, sizes: [BeamSize]) -> Int {
  sizes.filter_map(size => @reach(size)).max() else 0
}

fn farthest(berths: Map<Layer, Berth>, sizes: [BeamSize]) -> Int {
  berths.map((_, berth) => berth.farthest(sizes)).max() else 0
}

// The layers on which a beam gets past that distance.
fn layers_past(berths: Map<Layer, Berth>, distance: Int, sizes: [BeamSize]) -> List<Layer> {
  berths.filter_map((layer, berth) => {
    if berth.farthest(sizes) > max(distance, 0) { layer } else { none }
  })
}

// A splice's beam stops a step short of the pin at the far end, if that's in its layer.
fn Berth.short_of(self, other: Berth, layer: Layer, length: Int) -> Berth {
  if not other.pin.low <= layer <= other.pin.high { return self }
  Berth { ..self, ahead: min(@ahead, length - halves_per_step) }
}

// The two sizes of each spacing that get the farthest. The second is for when the other leg needs
// the first. `sizes` has the shortest first.
fn Berth.longest_arms(self, sizes: [BeamSize]) -> List<Arm> {
  var arms = List<Arm>()
  for _, size in reverse sizes {
    reach = @reach(size) else continue
    if arms.count(arm => arm.size.spacing == size.spacing) < 2 { arms.push(Arm { size, reach }) }
  }

  arms
}

// The room for a splice between two holes, on each layer. `sizes` are those of the spare beams.
// Long stand-ins reach very many pairs of layers, but only one of `first_layers` with one of
// `second_layers` can let the beams lap.
pub type SpliceRoom {
  ends: Ends,
  line: Line,
  length: Offset,
  sizes: List<BeamSize>,
  at_start: Map<Layer, Berth>,
  at_end: Map<Layer, Berth>,
  pub readonly first_layers: List<Layer>,
  pub readonly second_layers: List<Layer>,

  // The width of a lap that takes the whole of two of the longest beams.
  pub readonly full_width: Int,
}

// The holes have to be a whole-number triangle apart. Returns none if no two beams get past each
// other.
pub fn SpliceRoom.between(frame: Frame, ends: Ends) -> SpliceRoom? {
  line = line_toward(ends.start, ends.end)
  length = try Offset.of(line.heading.length)
  sizes = frame.spares.beam_sizes()
  longest = try sizes.last()?.span()
  full_width = 2 * longest - length
  if full_width <= 0 { return none }

  at_start = berths_by_layer(frame, ends.start, line, longest)
  at_end = berths_by_layer(frame, ends.end, line_toward(ends.end, ends.start), longest)
  first_layers = layers_past(at_start, length - farthest(at_end, sizes), sizes)
  if first_layers.is_empty() { return none }

  second_layers = layers_past(at_end, length - farthest(at_start, sizes), sizes)
  SpliceRoom {
    ends,
    line,
    length,
    sizes,
    at_start,
    at_end,
    first_layers,
    second_layers,
    full_width,
  }
}

// The distance between the middle pins of the widest lap on those layers, with the pins in any
// order. Returns none unless that's more than `to_beat`.
pub fn SpliceRoom.widest_lap(self, frame: Frame, layering: Layering, to_beat: Int) -> Int? {
  near_berth = try @at_start.get(layering.first)
  far_berth = try @at_end.get(layering.second)
  if near_berth.ahead + far_berth.ahead - @length <= to_beat { return none }

  var widest = to_beat
  for lengths in layering.pins.orders() {
    start = near_berth.with_pin(frame.assembly, @ends.start, lengths[0]) else continue
    end = far_berth.with_pin(frame.assembly, @ends.end, lengths[3]) else continue
    for (first, second) in @arm_pairs(start, end, layering) {
      holes = shared_holes(@length, first, second)
      [near, .., far] = holes else continue
      if far - near > widest and frame.spares.covers([:beam(first.size), :beam(second.size)]) {
        widest = max(widest, @lap_width(frame.assembly, holes, layering, lengths))
      }
    }
  }

  if widest > to_beat { widest } else { none }
}

// The beams that are worth trying together, one from each berth.
fn SpliceRoom.arm_pairs(self, start: Berth, end: Berth, layering: Layering) -> List<(Arm, Arm)> {
  firsts = start.short_of(end, layering.first, @length).longest_arms(@sizes)
  seconds = end.short_of(start, layering.second, @length).longest_arms(@sizes)
  firsts.flat_map(first => seconds.map(second => (first, second)))
}

// The distance between the outermost holes that have room for B and C. `lengths` are those of the
// pins, from A on.
fn SpliceRoom.lap_width(
  self,
  frame: Assembly,
  holes: [Offset],
  layering: Layering,
  lengths: [PinLength],
) -> Int {
  joints = holes.map(offset => Shaft.between(@line, offset, layering.first, layering.second))
  near = joints.first_where(joint => has_room_for_pin(frame, joint.with_length(lengths[1]), none))
    else return 0
  far = joints.last_where(joint => has_room_for_pin(frame, joint.with_length(lengths[2]), none))
    else return 0
  far.offset - near.offset
}

// Whether a beam on that layer gets to the leg's last joint, if its pin is just long enough.
fn has_room_for_leg(frame: Frame, leg: Leg, layer: Layer, sizes: [BeamSize]) -> Bool {
  longest = sizes.last()?.span() else return false
  pin_length = length_between(leg.anchor.layer, layer)
  berth_at(frame.assembly, leg.anchor, leg.line, layer, pin_length, longest) is some(berth)
    and berth.farthest(sizes) >= leg.reach()
}

// Whether any of the layerings has room for each of the route's legs, taken by itself. If not, no
// choice of pins can help. Many layerings share a layer, which is measured just once.
pub fn has_room_for_legs(frame: Frame, route: Route, layerings: [Layering]) -> Bool {
  sizes = frame.spares.beam_sizes()
  var firsts = Map<Layer, Bool>(), seconds = Map<Layer, Bool>()
  layerings.any(layering => {
    (one, other) = (layering.first, layering.second)
    firsts.get_or_insert_by(one, () => has_room_for_leg(frame, route.first, one, sizes))
      and seconds.get_or_insert_by(other, () => has_room_for_leg(frame, route.second, other, sizes))
  })
}
