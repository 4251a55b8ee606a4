// Measures the room for a brace between two holes. A search may turn down millions of places, and
// this is much quicker than sliding each spare beam along each of them, with each choice of pins.

import ./assembly { Assembly }
import ./beams { Layer, PinLength, Shaft }
import ./clearance { Segment, are_apart }
import ./fitting { Anchor, Leg, Route, has_room_for_pin, is_cut_off }
import ./frame { Frame }
import ./grid { Line, Offset, halves_per_step }
import ./layers { Layering, layers_among, layers_for_one, layers_reached_from, length_between }
import ./parts { BeamSize }
import ./routes { Arm, Ends, line_toward, shared_holes }

// Shortens the stretch from the line's origin to `end`, until it's clear of the obstacle or has no
// length.
fn shorten(line: Line, end: Offset, obstacle: Segment) -> Offset {
  if are_apart(obstacle, Segment { line, start: 0, end }, halves_per_step) { return end }

  var clear: Offset = 0, blocked = end
  while (blocked - clear).abs() > 1 {
    middle = (clear + blocked) / 2
    if are_apart(obstacle, Segment { line, start: 0, end: middle }, halves_per_step) {
      clear = middle
    } else {
      blocked = middle
    }
  }

  clear
}

// How far a beam on that layer could run from the line's origin, up to `limit`, which is negative
// for the way back.
fn clear_run(frame: Assembly, line: Line, layer: Layer, limit: Offset) -> Offset {
  var end = limit
  for beam in frame.beams {
    if beam.layer == layer { end = shorten(line, end, beam.middle()) }
  }

  for pin in frame.pins {
    if pin.shaft.low <= layer <= pin.shaft.high { end = shorten(line, end, pin.shaft.middle()) }
  }

  end
}

// The room for a beam that's pinned at an anchor, as distances along its line.
data Berth { pin: Shaft, behind: Int, ahead: Int }

// The line starts at the anchor, and `longest` is the span of the longest spare beam.
fn berth_at(
  frame: Assembly,
  anchor: Anchor,
  line: Line,
  layer: Layer,
  pin_length: PinLength,
  longest: Offset,
) -> Berth? {
  pin = Shaft.between(line, 0, anchor.layer, layer).with_length(pin_length)
  if not has_room_for_pin(frame, pin, anchor.hole.beam) { return none }

  Berth {
    pin,
    behind: -clear_run(frame, line, layer, -longest),
    ahead: clear_run(frame, line, layer, longest),
  }
}

// The same berth with a pin that may be longer, if there's room for that.
fn Berth.with_pin(self, frame: Assembly, anchor: Anchor, length: PinLength) -> Berth? {
  pin = @pin.with_length(length)
  if pin.high > @pin.high and not has_room_for_pin(frame, pin, anchor.hole.beam) { return none }
  Berth { ..self, pin }
}

// How far ahead a beam of that size gets, if it's slid back no more than it has to be.
fn Berth.reach(self, size: BeamSize) -> Int? {
  reach = min(size.span(), @ahead - @ahead % size.spacing.halves)
  if size.span() - reach <= @behind { reach } else { none }
}

pub fn has_room_for_single(frame: Frame, ends: Ends) -> Bool {
  line = line_toward(ends.start, ends.end)
  length = line.heading.length
  sizes = frame.spares.beam_sizes()
    .filter(size => size.span() >= length and length % size.spacing.halves == 0)
  longest = sizes.last()?.span() else return false
  for (layer, pins) in layers_for_one(ends.start.layer, ends.end.layer, frame.spares) {
    // This turns down most places in a crowded frame, and takes the least time.
    if is_cut_off(frame.assembly, line, length, layer) { continue }

    for lengths in pins.orders() {
      far_pin = Shaft.between(line, length, ends.end.layer, layer).with_length(lengths[1])
      if not has_room_for_pin(frame.assembly, far_pin, ends.end.hole.beam) { continue }

      berth = berth_at(frame.assembly, ends.start, line, layer, lengths[0], longest) else continue
      if sizes.any(size => berth.reach(size) is some(reach) and reach >= length) { return true }
    }
  }

  false
}

// Each has the shortest pin that reaches its layer.
fn berths_by_layer(frame: Frame, anchor: Anchor, line: Line, longest: Offset) -> Map<Layer, Berth> {
  var berths = Map<Layer, Berth>()
  for (layer, pin_length) in layers_reached_from(anchor.layer, frame.spares) {
    berths[layer] = berth_at(frame.assembly, anchor, line, layer, pin_length, longest) else continue
  }

  berths
}

// How far ahead any of the sizes gets.
fn Berth.farthest(self, sizes: [BeamSize]) -> Int {
  sizes.filter_map(size => @reach(size)).max() else 0
}

fn farthest(berths: Map<Layer, Berth>, sizes: [BeamSize]) -> Int {
  berths.map((_, berth) => berth.farthest(sizes)).max() else 0
}

// The layers on which a beam gets past that distance.
fn layers_past(berths: Map<Layer, Berth>, distance: Int, sizes: [BeamSize]) -> List<Layer> {
  berths.filter_map((layer, berth) => {
    if berth.farthest(sizes) > max(distance, 0) { layer } else { none }
  })
}

// A splice's beam stops a step short of the pin at the far end, if that's in its layer.
fn Berth.short_of(self, other: Berth, layer: Layer, length: Int) -> Berth {
  if not other.pin.low <= layer <= other.pin.high { return self }
  Berth { ..self, ahead: min(@ahead, length - halves_per_step) }
}

// The two sizes of each spacing that get the farthest. The second is for when the other leg needs
// the first. `sizes` has the shortest first.
fn Berth.longest_arms(self, sizes: [BeamSize]) -> List<Arm> {
  var arms = List<Arm>()
  for _, size in reverse sizes {
    reach = @reach(size) else continue
    if arms.count(arm => arm.size.spacing == size.spacing) < 2 { arms.push(Arm { size, reach }) }
  }

  arms
}

// The distance between the outermost holes that have room for B and C. `lengths` are those of the
// pins, from A on.
fn lap_width(
  frame: Assembly,
  line: Line,
  holes: [Offset],
  layering: Layering,
  lengths: [PinLength],
) -> Int {
  joints = holes.map(offset => Shaft.between(line, offset, layering.first, layering.second))
  near = joints.first_where(joint => has_room_for_pin(frame, joint.with_length(lengths[1]), none))
    else return 0
  far = joints.last_where(joint => has_room_for_pin(frame, joint.with_length(lengths[2]), none))
    else return 0
  far.offset - near.offset
}

// The layers of a splice's two beams, and the distance between its middle pins.
pub data Lap { layering: Layering, width: Int }

// Of the laps that have room with the least extra length of pins, this is the widest, on the best
// layers that allow it. A caller that has listed the layers to choose from passes them as `listed`.
pub fn widest_lap(frame: Frame, ends: Ends, listed: [Layering]? = none) -> Lap? {
  line = line_toward(ends.start, ends.end)
  length = try Offset.of(line.heading.length)
  sizes = frame.spares.beam_sizes()
  longest = try sizes.last()?.span()
  if length >= 2 * longest { return none }

  at_start = berths_by_layer(frame, ends.start, line, longest)
  at_end = berths_by_layer(frame, ends.end, line_toward(ends.end, ends.start), longest)

  // Long stand-ins reach very many pairs of layers, so most are ruled out before they're paired.
  firsts = layers_past(at_start, length - farthest(at_end, sizes), sizes)
  seconds = layers_past(at_end, length - farthest(at_start, sizes), sizes)
  if firsts.is_empty() { return none }

  paired = if listed is none {
    layers_among(firsts, seconds, ends.start.layer, ends.end.layer, :splice, frame.spares)
  } else {
    []
  }

  var best: Lap? = none
  for layering in listed else paired[..] {
    if best is some(lap) and lap.layering.pins.extra < layering.pins.extra { break }

    (some(near_berth), some(far_berth)) =
      (at_start.get(layering.first), at_end.get(layering.second)) else continue
    if near_berth.ahead + far_berth.ahead - length <= (best?.width else 0) { continue }

    for lengths in layering.pins.orders() {
      start = near_berth.with_pin(frame.assembly, ends.start, lengths[0]) else continue
      end = far_berth.with_pin(frame.assembly, ends.end, lengths[3]) else continue
      far_arms = end.short_of(start, layering.second, length).longest_arms(sizes)
      for first in start.short_of(end, layering.first, length).longest_arms(sizes) {
        for second in far_arms {
          to_beat = best?.width else 0
          holes = shared_holes(length, first, second)
          [near, .., far] = holes else continue
          if far - near <= to_beat
              or not frame.spares.covers([:beam(first.size), :beam(second.size)]) {
            continue
          }

          width = lap_width(frame.assembly, line, holes, layering, lengths)
          if width > to_beat { best = Lap { layering, width } }
        }
      }
    }
  }

  best
}

// Whether a beam on that layer gets to the leg's last joint, if its pin is just long enough.
fn has_room_for_leg(frame: Frame, leg: Leg, layer: Layer, sizes: [BeamSize]) -> Bool {
  longest = sizes.last()?.span() else return false
  pin_length = length_between(leg.anchor.layer, layer)
  berth_at(frame.assembly, leg.anchor, leg.line, layer, pin_length, longest) is some(berth)
    and berth.farthest(sizes) >= leg.reach()
}

// Whether any of the layerings has room for each of the route's legs, taken by itself. If not, no
// choice of pins can help. Many layerings share a layer, which is measured just once.
pub fn has_room_for_legs(frame: Frame, route: Route, layerings: [Layering]) -> Bool {
  sizes = frame.spares.beam_sizes()
  var firsts = Map<Layer, Bool>(), seconds = Map<Layer, Bool>()
  layerings.any(layering => {
    (one, other) = (layering.first, layering.second)
    firsts.get_or_insert_by(one, () => has_room_for_leg(frame, route.first, one, sizes))
      and seconds.get_or_insert_by(other, () => has_room_for_leg(frame, route.second, other, sizes))
  })
}
