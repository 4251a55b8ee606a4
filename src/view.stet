// What the drawings show. These positions are in steps, and are rounded, since they're only drawn.

import ./beams { Beam }
import ./brace { Brace }
import ./grid { Spot, halves_per_step }

pub data Place { x: F64, y: F64 }

pub fn place_of(spot: Spot) -> Place {
  per_step = F64(spot.per * halves_per_step)
  Place { x: F64(spot.x) / per_step, y: F64(spot.y) / per_step }
}

pub fn ends_of(beam: Beam) -> (Place, Place) {
  (place_of(beam.spot(1)), place_of(beam.spot(beam.size.holes)))
}

pub fn nearest(number: F64) -> Int { number.round().to_int() else panic("the board is finite") }

// A part of the board. `stride` is the number of steps between the grid points that are marked,
// which is more than 1 only for a very large brace. The edges are multiples of it.
pub data Window { left: Int, right: Int, bottom: Int, top: Int, stride: Int }

// How much of the frame is shown around the brace, in steps.
const margin = 4

// The most grid points that fit across a terminal, at four columns each.
const max_marks = 22

// The whole steps that enclose the beams along one axis.
fn extent(beams: [Beam], axis: fn(Place) -> F64) -> (Int, Int) {
  var low = Int.max_value(), high = Int.min_value()
  for beam in beams {
    (first, last) = ends_of(beam)
    low = min(low, nearest(min(axis(first), axis(last)).floor()))
    high = max(high, nearest(max(axis(first), axis(last)).ceil()))
  }

  (low, high)
}

fn shown_extent(brace: Brace, axis: fn(Place) -> F64) -> (Int, Int) {
  (low, high) = extent(brace.beams(), axis)
  (frame_low, frame_high) = extent(brace.assembly.beams, axis)
  (max(low - margin, frame_low), min(high + margin, frame_high))
}

pub fn window_around(brace: Brace) -> Window {
  (left, right) = shown_extent(brace, place => place.x)
  (bottom, top) = shown_extent(brace, place => place.y)
  stride = max(right - left, top - bottom).ceil_div(max_marks)
  Window {
    left: left.floor_div(stride) * stride,
    right: right.ceil_div(stride) * stride,
    bottom: bottom.floor_div(stride) * stride,
    top: top.ceil_div(stride) * stride,
    stride,
  }
}

// The letter that marks one of a brace's pins.
pub fn pin_letter(position: Size) -> Char { ['A', 'B', 'C', 'D'][position] }

// The letters to draw, and where their pins are. If two are too close, the later one gives way, so
// the pins in the members come first.
pub fn lettered_places(brace: Brace) -> List<(Char, Place)> {
  pins = brace.pins()
  List
    .filled_by(pins.size, at => at)
    .sorted_by(at => 0 < at < pins.size - 1)
    .map(at => (pin_letter(at), place_of(pins[at].shaft.spot())))
}
