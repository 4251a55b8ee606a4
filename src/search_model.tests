// Compares the search with trying everything, on small random frames. The model proposes every
// size, position and layer, and leaves it to `attach` to refuse those that can't be built.

import ./assembly { Hole }
import ./beams { Beam }
import ./brace { attach }
import ./frame { Frame }
import ./grid { Line, Point, Spot }
import ./samples { Sample }
import ./search { Kind, Request, find_options }

const top_layer = 6

// Every spare beam that has a hole at `from` and lies toward the other point, in every position and
// on every layer.
fn beams_through(frame: Frame, from: Point, toward: Point) -> List<Beam> {
  line = Line.through(from, toward) else return []
  var beams = List<Beam>()
  for size in frame.spares.beam_sizes() {
    for origin_hole in 1..=size.holes {
      for layer in 1..=top_layer { beams.push(Beam { size, line, origin_hole, layer }) }
    }
  }

  beams
}

fn hole_at(beam: Beam, position: Size, point: Point) -> Hole? {
  Hole { beam: position, number: try beam.hole_at(Spot { x: point.x, y: point.y, per: 1 }) }
}

// Beyond the assembly's rules, no pin may pass through a hole between a new part and an old one.
fn can_build(frame: Frame, beams: [Beam], pins: [(Hole, Hole)]) -> Bool {
  brace = attach(frame, beams, pins) catch _ { return false }
  for pin in brace.pins() {
    if brace.assembly.beams.count(beam => beam.meets(pin.shaft)) > 2 { return false }
  }

  not frame.assembly.pins.any(pin => beams.any(beam => beam.meets(pin.shaft)))
}

data End { hole: Hole, point: Point }

fn has_single(frame: Frame, a: End, b: End) -> Bool {
  beams_through(frame, a.point, b.point).any(beam => {
    hole_at(beam, 4, b.point) is some(far)
      and can_build(
        frame,
        [beam],
        [(a.hole, Hole { beam: 4, number: beam.origin_hole }), (b.hole, far)],
      )
  })
}

fn can_join(
  frame: Frame,
  a: End,
  b: End,
  first: Beam,
  second: Beam,
  joints: [(Hole, Hole)],
) -> Bool {
  var pins: List<(Hole, Hole)> = [
    (a.hole, Hole { beam: 4, number: first.origin_hole }),
    (b.hole, Hole { beam: 5, number: second.origin_hole }),
  ]
  pins.extend(joints)
  can_build(frame, [first, second], pins)
}

fn cross(p: Point, q: Point, run: Int, rise: Int) -> Int { (q.x - p.x) * rise - (q.y - p.y) * run }

fn is_offered_elbow(frame: Frame, a: End, b: End, at: Point) -> Bool {
  is_off_members = [a, b].all(end => {
    along = frame.assembly.beams[end.hole.beam].line.heading.shift
    cross(end.point, at, along.run, along.rise) != 0
  })

  (p, q) = (a.point, b.point)
  is_off_members
    and [p, q].any(end => end.x != at.x and end.y != at.y)
    and cross(p, at, q.x - p.x, q.y - p.y) != 0
    and (p.x - at.x) * (q.x - at.x) + (p.y - at.y) * (q.y - at.y) <= 0
}

fn has_elbow(frame: Frame, a: End, b: End) -> Bool {
  for x in a.point.x - 12..=a.point.x + 12 {
    for y in a.point.y - 12..=a.point.y + 12 {
      at = Point { x, y }
      if not is_offered_elbow(frame, a, b, at) { continue }

      seconds = beams_through(frame, b.point, at)
      for first in beams_through(frame, a.point, at) {
        near = hole_at(first, 4, at) else continue
        for second in seconds {
          far = hole_at(second, 5, at) else continue
          if can_join(frame, a, b, first, second, [(near, far)]) { return true }
        }
      }
    }
  }

  false
}

// The holes that two beams share between the members.
fn shared_holes(first: Beam, second: Beam) -> List<(Hole, Hole)> {
  var pairs = List<(Hole, Hole)>()
  for number in first.origin_hole + 1..=first.size.holes {
    if second.hole_at(first.spot(number)) is some(other) and other > second.origin_hole {
      pairs.push((Hole { beam: 4, number }, Hole { beam: 5, number: other }))
    }
  }

  pairs
}

fn has_splice(frame: Frame, a: End, b: End) -> Bool {
  seconds = beams_through(frame, b.point, a.point)
  for first in beams_through(frame, a.point, b.point) {
    for second in seconds {
      pairs = shared_holes(first, second)
      for i, near in pairs {
        if pairs[i + 1..].any(far => can_join(frame, a, b, first, second, [near, far])) {
          return true
        }
      }
    }
  }

  false
}

fn ends_of(frame: Frame, member: Size) -> List<End> {
  beam = frame.assembly.beams[member]
  var ends = List<End>()
  for number in 1..=beam.size.holes {
    ends.push(End {
      hole: Hole { beam: member, number },
      point: beam.spot(number).point() else continue,
    })
  }

  ends
}

fn model_options(sample: Sample) -> List<Text> {
  frame = sample.frame
  var options = List<Text>()
  for a in ends_of(frame, sample.start) {
    for b in ends_of(frame, sample.end) {
      if a.point.x == b.point.x or a.point.y == b.point.y { continue }

      holes = "{a.hole.number}-{b.hole.number}"
      if has_single(frame, a, b) {
        options.push("single {holes}")
        continue
      }

      if has_elbow(frame, a, b) { options.push("elbow {holes}") }
      if has_splice(frame, a, b) { options.push("splice {holes}") }
    }
  }

  options.sorted()
}

test "finds the same options as trying everything, and ranks them" {
  set_time_limit(120s)
  var kinds = Set<Kind>()
  for seed in 0..3000 {
    sample = Sample(seed)
    request = Request { ..sample.request(), every_place: true }
    var found = List<Text>(), ranks = List<(Int, F64)>()
    for option in find_options(sample.frame, request) {
      [first, .., last] = option.brace.pins() else panic("a brace has a pin at each end")
      expect first.from.beam == sample.start and last.from.beam == sample.end
      found.push("{option.kind.name} {first.from.number}-{last.from.number}")
      kinds.add(option.kind)

      (from, to) = (first.shaft.spot(), last.shaft.spot())
      run = F64(to.x) / F64(to.per) - F64(from.x) / F64(from.per)
      rise = F64(to.y) / F64(to.per) - F64(from.y) / F64(from.per)
      miss = ((rise / run).abs().atan().to_degrees() - 30.0).abs()
      ranks.push((option.brace.beams().size + option.brace.pins().size, (miss * 1000.0).round()))
    }

    expect (found.sorted(), sample.label()) == (model_options(sample), sample.label())
    expect ranks.is_sorted()
  }

  expect kinds.size == 3
}
