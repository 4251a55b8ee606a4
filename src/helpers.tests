// Frames, beams, requests and plans for tests.

import ./beams { Beam, Layer }
import ./frame { Frame }
import ./grid { Coordinate, Line, Point }
import ./motion { Motions }
import ./parts { BeamSize, HoleCount }
import ./plan { Plan, plan_braces }
import ./search { Request }
import ./slope { Slope, parse_slope }

pub const corner = """
  beam base: 9 holes, hole 1 at (0, 0), toward (8, 0), layer 1
  beam mast: 9 holes, hole 1 at (0, 0), toward (0, 8), layer 2
  pin base 1 to mast 1
  """

// Positions are in half steps.
pub fn beam(
  holes: HoleCount,
  from: (Coordinate, Coordinate),
  toward: (Coordinate, Coordinate),
  layer: Layer,
) -> Beam {
  line = Line.through(Point { x: from.0, y: from.1 }, Point { x: toward.0, y: toward.1 })
    else panic("the test's beam isn't along a whole-number triangle")
  Beam { size: BeamSize { holes }, line, origin_hole: 1, layer }
}

// Reads a slope as it's written after --slope.
pub fn slope_of(text: Str) -> Slope { parse_slope(text) else panic("{text} isn't a slope") }

// Asks for the braces between a frame's first two beams.
pub fn asking(slope: Str, top: Int = 1000) -> Request {
  Request { start: 0, end: 1, slope: slope_of(slope), top }
}

pub fn plan_for(frame: Frame, slope: Slope = slope_of("45deg")) -> Plan {
  plan_braces(frame, Motions.of(frame.assembly), slope)
}
