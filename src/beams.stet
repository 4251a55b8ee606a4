// Beams and pins in their places, and when they're in each other's way.

import ./clearance { Segment, are_apart }
import ./grid { Line, Offset, Spot, halves_per_step }
import ./parts { BeamSize, Part, max_holes }

// Layer 1 lies on the board, and each layer is one beam thick.
pub const max_layer = 1000
pub type Layer = Int where 1 <= it <= max_layer

// A pin's length is in layers. It starts on one of them, but may stick out above the last.
pub type PinLength = Int where 2 <= it <= max_layer
pub type Height = Int where 1 <= it < 2 * max_layer

// A beam's holes are numbered from 1, in the direction of its line.
pub type HoleNumber = Int where 1 <= it <= max_holes

// A beam is one step wide, and its ends are rounded about its first and last holes. `origin_hole`
// is the one at its line's origin.
pub data Beam { size: BeamSize, line: Line, origin_hole: HoleNumber, layer: Layer }

pub fn Beam.offset(self, hole: HoleNumber) -> Offset {
  (hole - @origin_hole) * @size.spacing.halves
}

pub fn Beam.spot(self, hole: HoleNumber) -> Spot { @line.spot(@offset(hole)) }

// However a beam is slanted, its holes are as far apart as they were made, so no beam is stretched.
// Both sides are squared, and multiplied by the spots' denominator.
pub proof fn is_never_stretched(beam: Beam, one: HoleNumber, other: HoleNumber) {
  spec a = beam.spot(one)
  spec b = beam.spot(other)
  spec made = (one - other) * (if beam.size.spacing is :whole { 2 } else { 1 }) * a.per
  claim a.per == b.per
  claim (a.x - b.x) * (a.x - b.x) + (a.y - b.y) * (a.y - b.y) == made * made
}

// Returns the hole that's exactly there, if the beam has one.
pub fn Beam.hole_at(self, spot: Spot) -> HoleNumber? {
  claim if result is some(hole) { hole <= @size.holes and @spot(hole).coincides(spot) }

  for hole in 1..=@size.holes {
    if @spot(hole).coincides(spot) { return hole }
  }

  none
}

pub fn Beam.middle(self) -> Segment {
  // It runs all the way from the first hole to the last.
  claim result.line.spot(result.start) == @spot(1)
    and result.line.spot(result.end) == @spot(@size.holes)

  Segment { line: @line, start: @offset(1), end: @offset(@size.holes) }
}

// Beams that only touch don't overlap.
pub fn Beam.overlaps(self, other: Beam) -> Bool {
  // Beams that may share a layer keep their middles a whole step apart.
  claim if not result and @layer == other.layer { are_apart(@middle(), other.middle(), 2) }

  @layer == other.layer and not are_apart(@middle(), other.middle(), halves_per_step)
}

// The room that a pin takes: one place on a line, through all the layers from low to high.
pub data Shaft { line: Line, offset: Offset, low: Layer, high: Height }

pub fn Shaft.between(line: Line, offset: Offset, one: Layer, other: Layer) -> Shaft {
  Shaft { line, offset, low: min(one, other), high: max(one, other) }
}

// The extra length of a longer pin points away from the board.
pub fn Shaft.with_length(self, length: PinLength) -> Shaft {
  Shaft { ..self, high: @low + length - 1 }
}

pub fn Shaft.length(self) -> Int { @high - @low + 1 }

pub fn Shaft.spot(self) -> Spot { @line.spot(@offset) }

pub fn Shaft.middle(self) -> Segment { Segment { line: @line, start: @offset, end: @offset } }

pub fn Shaft.part(self) -> Part {
  // The pin that's taken from the stock has a layer for each one that it's in, both ends included.
  claim if @low <= @high {
    result is :pin(length) and length == range_list(@low, @high + 1).size
  }

  :pin(@length())
}

// Two pins that share a layer have to be half a step apart, as the closest holes are.
pub fn Shaft.hits(self, other: Shaft) -> Bool {
  claim if not result and max(@low, other.low) <= min(@high, other.high) {
    are_apart(@middle(), other.middle(), 1)
  }

  @low <= other.high and other.low <= @high and not are_apart(@middle(), other.middle(), 1)
}

// Whether the pin goes through the beam or close by it. Where a pin crosses an empty layer, it's
// given a full step of width, so that there's room for a spacer.
pub fn Beam.meets(self, shaft: Shaft) -> Bool {
  shaft.low <= @layer <= shaft.high and not are_apart(@middle(), shaft.middle(), halves_per_step)
}

// Whether the pin meets the beam anywhere but at a hole.
pub fn Beam.blocks(self, shaft: Shaft) -> Bool {
  // A pin that's let through the beam's layer is in one of its holes, or a step from its middle.
  claim if not result and shaft.low <= @layer <= shaft.high {
    @hole_at(shaft.spot()) is not none
      or are_apart(
        @middle(),
        Segment { line: shaft.line, start: shaft.offset, end: shaft.offset },
        2,
      )
  }

  @meets(shaft) and @hole_at(shaft.spot()) is none
}
