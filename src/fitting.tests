import ./frame { read_frame }
import ./layers { layers_for_two }
import ./routes { Ends, splice_route }

fn first_hole(frame: Frame, member: Size) -> Anchor {
  beam = frame.assembly.beams[member]
  hole = Hole { beam: member, number: 1 }
  Anchor { hole, point: beam.line.origin, layer: beam.layer, along: beam.line.heading.shift }
}

// The numbers of holes in the best beams for a splice of 15 half steps, with any of those laps.
fn spliced(spares: [Str], laps: [(Offset, Offset)]) -> List<Int>? {
  frame = read_frame("""
    beam low: 2 holes, hole 1 at (0, 0), toward (-1, 0), layer 1
    beam high: 2 holes, hole 1 at (4.5, 6), toward (5, 6), layer 4
    spare 4 pins of 2 layers
    {spares.map(size => "spare 1 beam of {size}").join("\n")}
    """)

  ends = Ends { start: first_hole(frame, 0), end: first_hole(frame, 1) }
  routes = laps.map(((near, far)) => splice_route(ends, 15, near, far))
  (fit, _) = try best_fit(frame, routes, layers_for_two(1, 4, :splice, frame.spares))
  fit.beams.map(beam => Int(beam.size.holes))
}

test "of two routes on the same layers, the one with shorter beams wins" {
  spares = ["5 holes", "10 half-step holes", "14 half-step holes"]
  expect spliced(spares, [(2, 4)]) == [5, 14]
  expect spliced(spares, [(2, 4), (6, 8)]) == [5, 10]
  expect spliced(spares, [(6, 8), (2, 4)]) == [5, 10]
}

test "the first leg gives up the shortest beam if the second needs it more" {
  expect spliced(["10 half-step holes", "6 holes", "14 half-step holes"], [(6, 8)]) == [6, 10]
}

test "shorter beams come before a shorter pin at B" {
  // One pin is too long. There's no room for that at D, nor at C if the lap is the later one.
  frame = read_frame(
    """
      beam low: 2 holes, hole 1 at (0, 0), toward (-1, 0), layer 1
      beam high: 2 holes, hole 1 at (4.5, 6), toward (5, 6), layer 4
      beam lid: 2 holes, hole 1 at (4.5, 6), toward (5, 6), layer 5
      beam block: 2 holes, hole 1 at (3, 3.5), toward (4, 3.5), layer 4
      spare 3 pins of 2 layers
      spare 1 pin of 3 layers
      spare 1 beam of 5 holes
      spare 1 beam of 10 half-step holes
      spare 1 beam of 14 half-step holes
      """,
    long_pins: true,
  )

  ends = Ends { start: first_hole(frame, 0), end: first_hole(frame, 1) }
  routes: List<Route> = [splice_route(ends, 15, 2, 4), splice_route(ends, 15, 6, 8)]
  layerings = layers_for_two(1, 4, :splice, frame.spares)
    .filter(layering => (layering.first, layering.second) == (2, 3))
  expect best_fit(frame, routes[..1], layerings) is some((fit, 1))
    and fit.beams.map(beam => beam.size.holes) == [5, 14]
    and fit.pins.map(pin => pin.length) == [2, 2, 3, 2]
  expect best_fit(frame, routes, layerings) is some((fit, 1))
    and fit.beams.map(beam => beam.size.holes) == [5, 10]
    and fit.pins.map(pin => pin.length) == [2, 3, 2, 2]
}
