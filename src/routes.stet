// The ways that beams could lie between two anchors, before layers and obstacles are considered.

import ./fitting { Anchor, Leg, Route }
import ./grid { Line, Offset, Shift, Side, Triangle }
import ./parts { BeamSize, Stock }

pub data Ends { start: Anchor, end: Anchor }

pub fn Ends.shift(self) -> Shift { @start.point.shift_to(@end.point) }

// A leg whose one joint is at the far corner of the triangle. Returns none if no beam is that long.
pub fn leg_along(anchor: Anchor, heading: Triangle) -> Leg? {
  Leg {
    anchor,
    line: Line { origin: anchor.point, heading },
    joints: [try Offset.of(heading.length)],
  }
}

// The ways from each end of a brace to its elbow.
pub data Bend { from_start: Triangle, from_end: Triangle }

// The cosine of the angle between the beams, which is -1 if they're in a line. It's one division of
// whole numbers, so equal angles tie exactly.
pub fn Bend.sharpness(self) -> F64 {
  F64(@from_start.shift.dot(@from_end.shift)) / F64(@from_start.length * @from_end.length)
}

// Lists the pairs of whole-number triangles that together cover the shift, straightest first.
// `triangles` has all those that the longest spare beam can span.
pub fn bends_across(shift: Shift, triangles: [Triangle], longest: Int) -> List<Bend> {
  var bends = List<Bend>()
  for from_start in triangles {
    run = Side.of(from_start.shift.run - shift.run) else continue
    rise = Side.of(from_start.shift.rise - shift.rise) else continue
    back = Shift { run, rise }
    if back.length_squared() > longest * longest or not is_useful_bend(from_start.shift, back) {
      continue
    }

    bends.push(Bend { from_start, from_end: back.triangle() else continue })
  }

  bends.sorted_by(bend => bend.sharpness())
}

// An elbow has a slanted beam, and is bent, but no more sharply than a right angle.
fn is_useful_bend(a: Shift, b: Shift) -> Bool {
  (a.is_slanted() or b.is_slanted()) and not a.is_parallel(b) and a.dot(b) <= 0
}

// Returns none if the elbow would be off the board, or if a beam would only lie along its member.
pub fn Bend.route(self, ends: Ends) -> Route? {
  if @from_start.shift.is_parallel(ends.start.along)
      or @from_end.shift.is_parallel(ends.end.along) {
    return none
  }

  _ = try ends.start.point.moved(@from_start.shift)
  Route {
    first: try leg_along(ends.start, @from_start),
    second: try leg_along(ends.end, @from_end),
  }
}

// Lists where two spare beams that are lapped along a line of that length could be pinned together,
// by pins that are `width` apart, as distances from its start.
pub fn laps_along(length: Offset, width: Int, spares: Stock) -> List<(Offset, Offset)> {
  sizes = spares.beam_sizes()
  var laps = Set<(Offset, Offset)>()
  for first in sizes {
    for second in sizes {
      if not spares.covers([:beam(first), :beam(second)]) { continue }

      holes = shared_holes(
        length,
        Arm { size: first, reach: first.span() },
        Arm { size: second, reach: second.span() },
      )
      for near in holes {
        far = holes.get(holes.partition_point(hole => hole < near + width)) else break
        if far - near == width { laps.add((near, far)) }
      }
    }
  }

  laps.keys()
}

// One beam of a splice, and how far it gets from its own end of the line.
pub data Arm { size: BeamSize, reach: Int }

// Where both beams have a hole, as distances from the first one's end.
pub fn shared_holes(length: Offset, first: Arm, second: Arm) -> List<Offset> {
  var holes = List<Offset>()
  for offset in max(1, length - second.reach)..=min(length - 1, first.reach) {
    if offset % first.size.spacing.halves == 0
        and (length - offset) % second.size.spacing.halves == 0 {
      holes.push(offset)
    }
  }

  holes
}

// `length` is the distance between the ends.
pub fn splice_route(ends: Ends, length: Offset, near: Offset, far: Offset) -> Route {
  Route {
    first: leg_toward(ends.start, ends.end, [near, far]),
    second: leg_toward(ends.end, ends.start, [length - far, length - near]),
  }
}

fn leg_toward(anchor: Anchor, other: Anchor, take joints: List<Offset>) -> Leg {
  Leg { anchor, line: line_toward(anchor, other), joints }
}

pub fn line_toward(anchor: Anchor, other: Anchor) -> Line {
  Line.through(anchor.point, other.point) else panic("a straight brace is along a whole triangle")
}
