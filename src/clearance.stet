// Decides exactly whether two parts keep out of each other's way, seen from above.

import ./grid { Length, Line, Offset }

part proofs/clearance

// A piece of a line, such as the middle of a beam from its first hole to its last. A pin's has no
// length.
pub data Segment { line: Line, start: Offset, end: Offset }

// A distance to keep, in half steps.
pub type Gap = Int where 1 <= it <= 2

data Vector { x: Component, y: Component }
type Component = i128 where -250_000_000_000_000 <= it <= 250_000_000_000_000

fn Vector.dot(self, other: Vector) -> i128 { @x * other.x + @y * other.y }

// Positions on both segments are whole numbers once they're multiplied by this.
fn common_scale(a: Segment, b: Segment) -> Int { a.line.heading.length * b.line.heading.length }

// The way to a place on a from a place on b, times their common scale.
fn difference(a: Segment, on_a: Offset, b: Segment, on_b: Offset) -> Vector {
  to = a.line.spot(on_a)
  from = b.line.spot(on_b)
  Vector { x: to.x * from.per - from.x * to.per, y: to.y * from.per - from.y * to.per }
}

// The differences between all places on two segments fill a parallelogram, and these are its
// corners.
type Corners = [Vector; 4]

fn corners_of(a: Segment, b: Segment) -> Corners {
  [
    difference(a, a.start, b, b.start),
    difference(a, a.start, b, b.end),
    difference(a, a.end, b, b.start),
    difference(a, a.end, b, b.end),
  ]
}

fn are_beyond(corners: Corners, axis: Vector, bound: i128) -> Bool {
  corners[0].dot(axis) >= bound
    and corners[1].dot(axis) >= bound
    and corners[2].dot(axis) >= bound
    and corners[3].dot(axis) >= bound
}

type Reach = Int where 1 <= it <= 7_200_000_000

// Whether the corner is the parallelogram's nearest place to zero, and is far enough away.
fn is_clear_at_corner(corners: Corners, corner: Vector, reach: Reach) -> Bool {
  square = corner.dot(corner)
  square >= i128(reach) * reach and are_beyond(corners, corner, square)
}

// Whether the parallelogram is far enough to one side of zero, looking along the line.
fn is_clear_beside(corners: Corners, line: Line, reach: Reach) -> Bool {
  shift = line.heading.shift
  bound = i128(reach) * line.heading.length
  are_beyond(corners, Vector { x: -shift.rise, y: shift.run }, bound)
    or are_beyond(corners, Vector { x: shift.rise, y: -shift.run }, bound)
}

// Whether no place on one segment is closer than `gap` to any place on the other.
pub fn are_apart(a: Segment, b: Segment, gap: Gap) -> Bool {
  corners = corners_of(a, b)
  reach = gap * common_scale(a, b)

  // The parallelogram's nearest place to zero is on one of its sides, or is a corner.
  is_clear_beside(corners, a.line, reach)
    or is_clear_beside(corners, b.line, reach)
    or corners.any(corner => is_clear_at_corner(corners, corner, reach))
}

// The place that's share / whole of the way along a segment, times whole and its heading's length.
spec fn x_along(segment: Segment, share: Int, whole: Int) -> Int {
  (whole - share) * segment.line.spot(segment.start).x + share * segment.line.spot(segment.end).x
}

spec fn y_along(segment: Segment, share: Int, whole: Int) -> Int {
  (whole - share) * segment.line.spot(segment.start).y + share * segment.line.spot(segment.end).y
}

spec fn is_at_least(x: Int, y: Int, distance: Int) -> Bool { x * x + y * y >= distance * distance }

// Pick any place on each of two segments that are apart. The distance between them is at least the
// gap. Both sides are multiplied by the denominators.
pub proof fn apart_everywhere(a: Segment, b: Segment, gap: Gap, on_a: Int, on_b: Int, whole: Int) {
  require are_apart(a, b, gap), 0 <= on_a <= whole, 0 <= on_b <= whole
  claim is_at_least(
    x_along(a, on_a, whole) * b.line.heading.length
      - x_along(b, on_b, whole) * a.line.heading.length,
    y_along(a, on_a, whole) * b.line.heading.length
      - y_along(b, on_b, whole) * a.line.heading.length,
    whole * (gap * (a.line.heading.length * b.line.heading.length)),
  )

  corners = corners_of(a, b)
  reach = gap * common_scale(a, b)
  corners_are_differences(a, b, on_a, on_b, whole)
  if is_clear_beside(corners, a.line, reach) {
    far_beside(corners, a.line, reach, on_a, on_b, whole)
  } else if is_clear_beside(corners, b.line, reach) {
    far_beside(corners, b.line, reach, on_a, on_b, whole)
  } else {
    prove every corner in corners {
      if is_clear_at_corner(corners, corner, reach) { is_far(corners, reach, on_a, on_b, whole) }
    } by {
      far_at_corner(corners, corner, reach, on_a, on_b, whole)
    }
  }
}

// Segments that start in the same place are never apart.
pub proof fn same_start_is_not_apart(a: Segment, b: Segment, gap: Gap) {
  require a.line.spot(a.start).coincides(b.line.spot(b.start))
  claim not are_apart(a, b, gap)
}
