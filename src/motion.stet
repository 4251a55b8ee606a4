// The ways in which a frame can start to move. Each beam has three unknown speeds: how fast it
// turns about (0, 0), and how fast it slides along x and along y. Each pin ties some together.

import ./assembly { Assembly, Pin }
import ./beams { Beam }
import ./equations { Equation, System, Values }
import ./grid { Point, Spot }

const speeds_per_beam = 3

spec fn turn_of(beam: Int, speeds: Values) -> Int { speeds.of(3 * beam) }

spec fn x_of(beam: Int, speeds: Values) -> Int { speeds.of(3 * beam + 1) }

spec fn y_of(beam: Int, speeds: Values) -> Int { speeds.of(3 * beam + 2) }

// Whether the two beams start to carry that spot the same way. Both sides are multiplied by the
// spot's denominator.
spec fn stay_together_at(spot: Spot, a: Int, b: Int, speeds: Values) -> Bool {
  x_of(a, speeds) * spot.per - turn_of(a, speeds) * spot.y
      == x_of(b, speeds) * spot.per - turn_of(b, speeds) * spot.y
    and y_of(a, speeds) * spot.per + turn_of(a, speeds) * spot.x
      == y_of(b, speeds) * spot.per + turn_of(b, speeds) * spot.x
}

spec fn is_in(pin: Pin, beam: Beam) -> Bool {
  pin.shaft.low <= beam.layer <= pin.shaft.high and beam.hole_at(pin.shaft.spot()) is not none
}

// Whether the beams could start to move at those speeds, with every pin staying in all its holes.
spec fn is_motion_of(assembly: Assembly, speeds: Values) -> Bool {
  every pin in assembly.pins {
    every a in 0..assembly.beams.size {
      every b in 0..a {
        if is_in(pin, assembly.beams[a]) and is_in(pin, assembly.beams[b]) {
          stay_together_at(pin.shaft.spot(), a, b, speeds)
        }
      }
    }
  }
}

spec fn move_as_one(a: Int, b: Int, speeds: Values) -> Bool {
  turn_of(a, speeds) == turn_of(b, speeds)
    and x_of(a, speeds) == x_of(b, speeds)
    and y_of(a, speeds) == y_of(b, speeds)
}

// No beam can start to move against another. Speeds can be scaled, so whole ones stand for all.
pub spec fn is_rigid(assembly: Assembly) -> Bool {
  every speeds: Values {
    if is_motion_of(assembly, speeds) {
      every beam in 0..assembly.beams.size { move_as_one(0, beam, speeds) }
    }
  }
}

// How much each of a beam's speeds adds to something that's measured, such as a hole's speed.
data Gauge { turn: Int, x: Int, y: Int }

spec fn Gauge.reading(self, beam: Int, speeds: Values) -> Int {
  @turn * turn_of(beam, speeds) + @x * x_of(beam, speeds) + @y * y_of(beam, speeds)
}

fn rightward_at(spot: Spot) -> Gauge { Gauge { turn: -spot.y, x: spot.per, y: 0 } }

fn upward_at(spot: Spot) -> Gauge { Gauge { turn: spot.x, x: 0, y: spot.per } }

// The speed along the line through two points, which is the same at both.
fn along(from: Point, to: Point) -> Gauge {
  shift = from.shift_to(to)
  Gauge { turn: from.x * shift.rise - from.y * shift.run, x: shift.run, y: shift.rise }
}

const each_speed = [
  Gauge { turn: 1, x: 0, y: 0 },
  Gauge { turn: 0, x: 1, y: 0 },
  Gauge { turn: 0, x: 0, y: 1 },
]

// Says that the gauge reads the same on both beams.
fn agreement(one: Size, other: Size, gauge: Gauge) -> Equation {
  claim every speeds: Values {
    result.holds_for(speeds) == (gauge.reading(one, speeds) == gauge.reading(other, speeds))
  }

  (a, b) = (speeds_per_beam * one, speeds_per_beam * other)
  Equation([
    (a, gauge.turn),
    (a + 1, gauge.x),
    (a + 2, gauge.y),
    (b, -gauge.turn),
    (b + 1, -gauge.x),
    (b + 2, -gauge.y),
  ])
}

pub type Motions { beams: Size, system: System }

// No way in which the assembly can start to move is left out.
pub spec fn Motions.cover(self, assembly: Assembly) -> Bool {
  @beams == assembly.beams.size and every speeds: Values {
    if is_motion_of(assembly, speeds) { @system.holds_for(speeds) }
  }
}

pub fn Motions.of(assembly: Assembly) -> Motions {
  claim result.cover(assembly)

  var system = System()

  // Working out one beam at a time, from those before it, keeps the equations short.
  for position, beam in assembly.beams {
    invariant every speeds: Values {
      if is_motion_of(assembly, speeds) { system.holds_for(speeds) }
    }

    for pin in assembly.pins {
      // In an assembly, a pin meets a beam only at a hole.
      if not beam.meets(pin.shaft) { continue }

      earlier = assembly.beams[..position].find_where(other => other.meets(pin.shaft)) else continue
      system.add(agreement(position, earlier, rightward_at(pin.shaft.spot())))
      system.add(agreement(position, earlier, upward_at(pin.shaft.spot())))
    }
  }

  Motions { beams: assembly.beams.size, system }
}

// The independent ways to move, other than all together.
pub fn Motions.ways(self) -> Int {
  require @beams > 0

  speeds_per_beam * (@beams - 1) - @system.rank()
}

// Whether the two beams can't start to move against each other.
pub fn Motions.are_locked(self, one: Size, other: Size) -> Bool {
  claim every speeds: Values {
    if result and @system.holds_for(speeds) { move_as_one(one, other, speeds) }
  }

  each_speed.all(gauge => @system.implies(agreement(one, other, gauge)))
}

pub fn Motions.is_stiff(self) -> Bool {
  claim every assembly: Assembly {
    if result and @cover(assembly) { is_rigid(assembly) }
  }

  for beam in 1..@beams {
    invariant every speeds: Values {
      if @system.holds_for(speeds) {
        every done in 0..beam { move_as_one(0, done, speeds) }
      }
    }

    if not @are_locked(0, beam) { return false }
  }

  true
}

// The positions of the beams in each group. Groups are in the order of their first beams.
pub fn Motions.groups(self) -> List<List<Size>> {
  var groups = List<List<Size>>()
  for beam in 0..@beams {
    if groups.find_where(group => @are_locked(group[0], beam)) is some(at) {
      groups[at].push(beam)
    } else {
      groups.push([beam])
    }
  }

  groups
}

// A straight brace, which keeps a point on one beam at its distance from a point on another.
pub data Strut { one: Size, from: Point, other: Size, to: Point }

fn Strut.equation(self) -> Equation { agreement(@one, @other, along(@from, @to)) }

// Whether the strut would take away a way to move.
pub fn Motions.would_stretch(self, strut: Strut) -> Bool { not @system.implies(strut.equation()) }

pub fn Motions.add(edit self, strut: Strut) { @system.add(strut.equation()) }
