// Frames and beams for tests.

import ./beams { Beam, Layer }
import ./grid { Coordinate, Line, Point }
import ./parts { BeamSize, HoleCount }

pub const corner = """
  beam base: 9 holes, hole 1 at (0, 0), toward (8, 0), layer 1
  beam mast: 9 holes, hole 1 at (0, 0), toward (0, 8), layer 2
  pin base 1 to mast 1
  """

// Positions are in half steps.
pub fn beam(
  holes: HoleCount,
  from: (Coordinate, Coordinate),
  toward: (Coordinate, Coordinate),
  layer: Layer,
) -> Beam {
  line = Line.through(Point { x: from.0, y: from.1 }, Point { x: toward.0, y: toward.1 })
    else panic("the test's beam isn't along a whole-number triangle")
  Beam { size: BeamSize { holes }, line, origin_hole: 1, layer }
}
