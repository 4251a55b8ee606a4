import ./grid { Coordinate, Point, triangles_up_to }

fn line_through(x: Coordinate, y: Coordinate, to_x: Coordinate, to_y: Coordinate) -> Line {
  Line.through(Point { x, y }, Point { x: to_x, y: to_y }) else panic("it isn't whole")
}

fn segment(x: Coordinate, y: Coordinate, to_x: Coordinate, to_y: Coordinate) -> Segment {
  line = line_through(x, y, to_x, to_y)
  Segment { line, start: 0, end: line.heading.length }
}

test "segments may be exactly the gap apart, and no closer" {
  base = segment(0, 0, 10, 0)
  expect are_apart(base, segment(0, 2, 10, 2), 2)
  expect not are_apart(base, segment(0, 1, 10, 1), 2)
  expect are_apart(base, segment(12, 0, 20, 0), 2)
  expect not are_apart(base, segment(11, 0, 20, 0), 2)
  expect not are_apart(base, segment(11, 1, 14, 5), 2)
}

test "segments that cross aren't apart, however far their ends are" {
  expect not are_apart(segment(-30, -40, 30, 40), segment(-40, 30, 40, -30), 1)
}

test "the arithmetic holds at the edges of the board" {
  a = Segment { line: line_through(-20_000, -20_000, 10_000, 20_000), start: -4000, end: 4000 }
  b = Segment { line: line_through(20_000, 20_000, -20_000, -10_000), start: -4000, end: 4000 }
  expect are_apart(a, b, 2)
  expect not are_apart(a, a, 2)
}

// The model measures with floats, in the schoolbook way.
data Place { x: F64, y: F64 }

fn place(line: Line, offset: Offset) -> Place {
  along = F64(offset) / F64(line.heading.length)
  Place {
    x: F64(line.origin.x) + along * F64(line.heading.shift.run),
    y: F64(line.origin.y) + along * F64(line.heading.shift.rise),
  }
}

fn distance_to(p: Place, a: Place, b: Place) -> F64 {
  (dx, dy) = (b.x - a.x, b.y - a.y)
  square = dx * dx + dy * dy
  t = if square == 0.0 {
    0.0
  } else {
    (((p.x - a.x) * dx + (p.y - a.y) * dy) / square).clamp(0.0, 1.0)
  }

  ((a.x + t * dx - p.x).powi(2) + (a.y + t * dy - p.y).powi(2)).sqrt()
}

fn straddles(a: Place, b: Place, p: Place, q: Place) -> Bool {
  side_p = (b.x - a.x) * (p.y - a.y) - (b.y - a.y) * (p.x - a.x)
  side_q = (b.x - a.x) * (q.y - a.y) - (b.y - a.y) * (q.x - a.x)
  side_p * side_q < -1e-9
}

fn model_distance(first: Segment, second: Segment) -> F64 {
  (a, b) = (place(first.line, first.start), place(first.line, first.end))
  (p, q) = (place(second.line, second.start), place(second.line, second.end))
  if straddles(a, b, p, q) and straddles(p, q, a, b) { return 0.0 }
  min(
    min(distance_to(a, p, q), distance_to(b, p, q)),
    min(distance_to(p, a, b), distance_to(q, a, b)),
  )
}

test "agrees with measuring, for every small arrangement" {
  headings =
    triangles_up_to(13).filter(triangle => triangle.shift.run.gcd(triangle.shift.rise) == 1)
  first = Segment {
    line: Line { origin: Point { x: 0, y: 0 }, heading: headings[each(0..headings.size)] },
    start: -2,
    end: 4,
  }

  for heading in headings {
    for x in -6..=6 {
      for y in -6..=6 {
        for end in [1, 7] {
          second = Segment { line: Line { origin: Point { x, y }, heading }, start: 1, end }
          distance = model_distance(first, second) + 1e-9
          expect are_apart(first, second, 1) == (distance >= 1.0)
          expect are_apart(first, second, 2) == (distance >= 2.0)
        }
      }
    }
  }
}
