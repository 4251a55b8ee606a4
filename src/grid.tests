fn length_of(run: Side, rise: Side) -> Int? { Shift { run, rise }.triangle()?.length }

test "only a whole length makes a triangle" {
  expect length_of(3, 4) == 5
  expect length_of(-12, 5) == 13
  expect length_of(0, -7) == 7
  expect length_of(30_000, 40_000) == 50_000
  expect length_of(0, 0) is none
}

test "the triangles that almost fit are refused" {
  // These are 9.90, 16.97 and 8.06 long, and builders often force them.
  expect length_of(7, 7) is none
  expect length_of(12, 12) is none
  expect length_of(4, 7) is none
}

test "lists each triangle in all eight directions" {
  slanted = triangles_up_to(13).filter(triangle => triangle.shift.is_slanted())
  expect slanted.size == 3 * 8
  expect Set.of(slanted.map(triangle => Int(triangle.length))) == Set.of([5, 10, 13])
  expect triangles_up_to(13).size == 3 * 8 + 13 * 4
}

test "a slanted line meets the grid only at whole triangles" {
  line = Line.through(Point { x: 1, y: 0 }, Point { x: 7, y: 8 }) else panic("6-8-10 is whole")
  expect line.spot(5).point() == Point { x: 4, y: 4 }
  expect line.spot(-5).point() == Point { x: -2, y: -4 }
  expect line.spot(4).point() is none
  expect line.spot(5).coincides(Spot { x: 4, y: 4, per: 1 })
  expect not line.spot(4).coincides(Spot { x: 3, y: 3, per: 1 })
}

expect "{Point { x: -1, y: 6 }}" == "(-0.5, 3)"
expect "{Point { x: 0, y: -7 }}" == "(0, -3.5)"
