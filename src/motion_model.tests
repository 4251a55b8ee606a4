// Counts the ways to move by another method, to compare with. Here a beam's unknowns are the speeds
// of its first and last holes, and the arithmetic is done with remainders of a large prime.

import ./assembly { Assembly }
import ./beams { Beam, HoleNumber }
import ./frame { read_frame }
import ./motion { Motions }
import ./samples { linkage, with_longer_pins }

const prime = 2_305_843_009_213_693_951

fn times(a: Int, b: Int) -> Int { Int(i128(a) * b % prime) }

fn rank_of(take rows: List<List<Int>>) -> Int {
  var rank = 0
  while rows.pop() is some(row) {
    column = row.find_where(factor => factor != 0) else continue
    rank += 1
    for edit other in rows {
      share = other[column]
      if share == 0 { continue }
      for at, factor in row {
        other[at] = (times(other[at], row[column]) - times(factor, share)) % prime
      }
    }
  }

  rank
}

// Something that's measured, as factors for the speeds along x and y of each beam's two ends.
data Measure { factors: List<Int> }

fn on_one_beam(beams: [Beam], position: Size, factors: [Int]) -> Measure {
  Measure {
    factors: List.filled(4 * position, 0)
      + factors
      + List.filled(4 * (beams.size - position - 1), 0),
  }
}

fn Measure.scaled(self, by_factor: Int) -> Measure {
  Measure { factors: @factors.map(factor => times(factor, by_factor)) }
}

fn Measure.minus(self, other: Measure) -> Measure {
  Measure {
    factors: List.filled_by(@factors.size, at => (@factors[at] - other.factors[at]) % prime),
  }
}

fn gaps(beam: Beam) -> Int { beam.size.holes - 1 }

// A hole's speed along x or y is between those of the ends. This is that, times the beam's gaps.
fn hole_speed(beams: [Beam], position: Size, hole: HoleNumber, axis: Size) -> Measure {
  var factors = [0; 4]
  factors[axis] = beams[position].size.holes - hole
  factors[2 + axis] = hole - 1
  on_one_beam(beams, position, factors)
}

fn constraints(assembly: Assembly) -> List<List<Int>> {
  beams = assembly.beams
  var rows = List<List<Int>>()
  for position, beam in beams {
    (run, rise) = (Int(beam.line.heading.shift.run), Int(beam.line.heading.shift.rise))
    rows.push(on_one_beam(beams, position, [-run, -rise, run, rise]).factors)
  }

  for pin in assembly.pins {
    first = beams[pin.from.beam]
    for position, beam in beams {
      if position == pin.from.beam or not pin.shaft.low <= beam.layer <= pin.shaft.high { continue }

      hole = beam.hole_at(first.spot(pin.from.number)) else continue
      for axis in 0..2 {
        here = hole_speed(beams, position, hole, axis).scaled(gaps(first))
        there = hole_speed(beams, pin.from.beam, pin.from.number, axis).scaled(gaps(beam))
        rows.push(here.minus(there).factors)
      }
    }
  }

  rows
}

pub fn model_ways(assembly: Assembly) -> Int {
  4 * assembly.beams.size - rank_of(constraints(assembly)) - 3
}

// The speed along x or y that a point would have if it were fixed to the beam, times `scale_of`.
fn carried_speed(beams: [Beam], position: Size, x: Int, y: Int, axis: Size) -> Measure {
  beam = beams[position]
  (start, shift) = (beam.spot(1), beam.line.heading.shift)
  arm = if axis == 0 { start.y - y * start.per } else { x * start.per - start.x }
  var factors = [arm * shift.rise, -arm * shift.run, -arm * shift.rise, arm * shift.run]
  factors[axis] += scale_of(beam)
  on_one_beam(beams, position, factors)
}

fn scale_of(beam: Beam) -> Int { beam.size.span() * beam.line.heading.length.pow(2) }

// Two beams are in a group if fastening them together at two points would change nothing.
fn is_as_if_welded(assembly: Assembly, one: Size, other: Size) -> Bool {
  beams = assembly.beams
  var rows = constraints(assembly)
  rank = rank_of(rows)
  for (x, y) in [(1, 2), (5, -3)] {
    for axis in 0..2 {
      here = carried_speed(beams, one, x, y, axis).scaled(scale_of(beams[other]))
      there = carried_speed(beams, other, x, y, axis).scaled(scale_of(beams[one]))
      rows.push(here.minus(there).factors)
    }
  }

  rank_of(rows) == rank
}

pub fn model_groups(assembly: Assembly) -> List<List<Size>> {
  positions = List.filled_by(assembly.beams.size, at => Size(at))
  positions
    .group_by(beam => positions.find_where(other => is_as_if_welded(assembly, other, beam)))
    .values()
}

test "the ways to move and the groups are the model's, on random linkages" {
  set_time_limit(120s)
  has_longer_pins = each(false, true)
  var counts = Set<Int>(), threaded = 0, partly_stiff = 0
  for seed in 0..1000 {
    text = if has_longer_pins { with_longer_pins(linkage(seed), seed) } else { linkage(seed) }
    assembly = read_frame(text).assembly
    motions = Motions.of(assembly)
    (ways, groups) = (motions.ways(), motions.groups())
    expect (text, ways, groups) == (text, model_ways(assembly), model_groups(assembly))
    expect motions.is_stiff() == (ways == 0)

    counts.add(ways)
    threaded += assembly.pins.count(pin => assembly.beams.count(beam => beam.meets(pin.shaft)) > 2)
    if 1 < groups.size < assembly.beams.size { partly_stiff += 1 }
  }

  // The samples have the cases that matter.
  expect counts.has_all(Set.of([0, 1, 2, 3, 4, 5, 6, 7, 8]))
    and threaded > 50
    and partly_stiff > 100
}
