part of clearance

// A place in a parallelogram, along one axis, from where three of its corners are on that axis.
spec fn blend(first: Int, second: Int, third: Int, on_a: Int, on_b: Int, whole: Int) -> Int {
  whole * first + on_b * (second - first) + on_a * (third - first)
}

spec fn blend_x(corners: Corners, on_a: Int, on_b: Int, whole: Int) -> Int {
  blend(corners[0].x, corners[1].x, corners[2].x, on_a, on_b, whole)
}

spec fn blend_y(corners: Corners, on_a: Int, on_b: Int, whole: Int) -> Int {
  blend(corners[0].y, corners[1].y, corners[2].y, on_a, on_b, whole)
}

spec fn is_parallelogram(corners: Corners) -> Bool {
  corners[3].x == corners[1].x + corners[2].x - corners[0].x
    and corners[3].y == corners[1].y + corners[2].y - corners[0].y
}

spec fn is_far(corners: Corners, reach: Int, on_a: Int, on_b: Int, whole: Int) -> Bool {
  is_at_least(
    blend_x(corners, on_a, on_b, whole),
    blend_y(corners, on_a, on_b, whole),
    whole * reach,
  )
}

proof fn corners_are_differences(a: Segment, b: Segment, on_a: Int, on_b: Int, whole: Int) {
  claim is_parallelogram(corners_of(a, b))
  claim blend_x(corners_of(a, b), on_a, on_b, whole)
    == x_along(a, on_a, whole) * b.line.heading.length
      - x_along(b, on_b, whole) * a.line.heading.length
  claim blend_y(corners_of(a, b), on_a, on_b, whole)
    == y_along(a, on_a, whole) * b.line.heading.length
      - y_along(b, on_b, whole) * a.line.heading.length
}

// A bound on all four corners holds between them.
proof fn blend_is_bounded(
  first: Int,
  second: Int,
  third: Int,
  bound: Int,
  on_a: Int,
  on_b: Int,
  whole: Int,
) {
  require first >= bound, second >= bound, third >= bound, second + third - first >= bound
  require 0 <= on_a <= whole, 0 <= on_b <= whole
  claim blend(first, second, third, on_a, on_b, whole) >= whole * bound
}

// A vector is at least as long as its shadow on an axis: the Cauchy-Schwarz inequality.
proof fn longer_than_shadow(x: Int, y: Int, u: Int, v: Int, shadow: Int, distance: Int) {
  require x * u + y * v >= shadow, shadow >= 0, u * u + v * v > 0
  require shadow * shadow >= distance * distance * (u * u + v * v)
  claim is_at_least(x, y, distance)

  dot = x * u + y * v
  cross = x * v - y * u

  // Lagrange's identity: the shadow falls short of the whole length by a square.
  prove (x * x + y * y) * (u * u + v * v) == dot * dot + cross * cross
  prove cross * cross >= 0
  prove dot * dot >= shadow * shadow
}

proof fn far_beyond(
  corners: Corners,
  axis: Vector,
  bound: i128,
  reach: Int,
  on_a: Int,
  on_b: Int,
  whole: Int,
) {
  require is_parallelogram(corners), are_beyond(corners, axis, bound), bound >= 0
  require axis.dot(axis) > 0, bound * bound >= reach * reach * axis.dot(axis)
  require 0 <= on_a <= whole, 0 <= on_b <= whole
  claim is_far(corners, reach, on_a, on_b, whole)

  first = corners[0].dot(axis)
  second = corners[1].dot(axis)
  third = corners[2].dot(axis)
  x = blend_x(corners, on_a, on_b, whole)
  y = blend_y(corners, on_a, on_b, whole)
  blend_is_bounded(first, second, third, bound, on_a, on_b, whole)
  longer_than_shadow(x, y, axis.x, axis.y, whole * bound, whole * reach)
}

proof fn far_beside(corners: Corners, line: Line, reach: Reach, on_a: Int, on_b: Int, whole: Int) {
  require is_parallelogram(corners), is_clear_beside(corners, line, reach)
  require 0 <= on_a <= whole, 0 <= on_b <= whole
  claim is_far(corners, reach, on_a, on_b, whole)

  shift = line.heading.shift
  left = Vector { x: -shift.rise, y: shift.run }
  right = Vector { x: shift.rise, y: -shift.run }
  far_across(corners, left, line.heading.length, reach, on_a, on_b, whole)
  far_across(corners, right, line.heading.length, reach, on_a, on_b, whole)
}

proof fn far_across(
  corners: Corners,
  axis: Vector,
  length: Length,
  reach: Reach,
  on_a: Int,
  on_b: Int,
  whole: Int,
) {
  require is_parallelogram(corners), axis.dot(axis) == length * length
  require 0 <= on_a <= whole, 0 <= on_b <= whole
  claim if are_beyond(corners, axis, i128(reach) * length) {
    is_far(corners, reach, on_a, on_b, whole)
  }

  bound = i128(reach) * length
  if are_beyond(corners, axis, bound) { far_beyond(corners, axis, bound, reach, on_a, on_b, whole) }
}

proof fn far_at_corner(
  corners: Corners,
  corner: Vector,
  reach: Reach,
  on_a: Int,
  on_b: Int,
  whole: Int,
) {
  require is_parallelogram(corners), 0 <= on_a <= whole, 0 <= on_b <= whole
  claim if is_clear_at_corner(corners, corner, reach) { is_far(corners, reach, on_a, on_b, whole) }

  if is_clear_at_corner(corners, corner, reach) {
    far_beyond(corners, corner, corner.dot(corner), reach, on_a, on_b, whole)
  }
}
