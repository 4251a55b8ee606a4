// Short ways for tests to place beams. Positions are in half steps.

import ./beams { Beam, Layer }
import ./grid { Coordinate, Line, Point }
import ./parts { BeamSize, HoleCount }

pub fn beam(
  holes: HoleCount,
  from: (Coordinate, Coordinate),
  toward: (Coordinate, Coordinate),
  layer: Layer,
) -> Beam {
  line = Line.through(Point { x: from.0, y: from.1 }, Point { x: toward.0, y: toward.1 })
    else panic("the test's beam isn't along a whole-number triangle")
  Beam { size: BeamSize { holes }, line, origin_hole: 1, layer }
}
