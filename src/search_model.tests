// Compares the search with trying everything, on small random frames. The model proposes every
// size, position, layer and pin, and leaves it to `attach` to refuse those that can't be built.

import ./assembly { Hole, Pin }
import ./beams { Beam }
import ./brace { Brace, Link, attach }
import ./frame { Frame, read_frame }
import ./grid { Line, Point, Shift, Spot }
import ./parts { Part }
import ./samples { Layout, Sample, short_of_pins }
import ./search { Kind, Option, Request, find_options }

// Every random sample has four beams, so these are the positions that a brace's beams get.
const first_new_beam = 4
const second_new_beam = 5

// Every spare beam that has a hole at `from` and lies toward the other point, in every position and
// on every layer that a pin could reach.
fn beams_through(frame: Frame, from: Point, toward: Point) -> List<Beam> {
  line = Line.through(from, toward) else return []
  highest = frame.assembly.beams.map(beam => Int(beam.layer)).max() else panic("a frame has beams")
  top_layer = highest + (frame.spares.pin_lengths().max() else 0)
  var beams = List<Beam>()
  for size in frame.spares.beam_sizes() {
    for origin_hole in 1..=size.holes {
      for layer in 1..=top_layer { beams.push(Beam { size, line, origin_hole, layer }) }
    }
  }

  beams
}

fn hole_at(beam: Beam, position: Size, point: Point) -> Hole? {
  Hole { beam: position, number: try beam.hole_at(Spot { x: point.x, y: point.y, per: 1 }) }
}

// Builds it with every choice of spare pins that are long enough, or just so if none may stand in.
fn build(frame: Frame, beams: [Beam], pins: [(Hole, Hole)]) -> List<Brace> {
  if not frame.spares.covers(beams.map(beam => Part.beam(beam.size))) { return [] }

  layers = (frame.assembly.beams + beams).map(beam => beam.layer)
  owned = frame.spares.pin_lengths()
  var choices: List<List<Link>> = [[]]
  for (from, to) in pins {
    exact = (layers[from.beam] - layers[to.beam]).abs() + 1
    lengths = owned.filter(length => length == exact or (frame.spares.long_pins and length > exact))
    choices = choices
      .flat_map(links => lengths.map(length => links + [Link { from, to, length }]))
      .filter(links => frame.spares.covers(links.map(link => Part.pin(link.length))))
  }

  choices.filter_map(links => build_with(frame, beams, links))
}

// Beyond the assembly's rules, no pin may pass through a hole between a new part and an old one.
fn build_with(frame: Frame, beams: [Beam], links: [Link]) -> Brace? {
  brace = attach(frame, beams, links) catch _ { return none }
  for pin in brace.pins() {
    if brace.assembly.beams.count(beam => beam.meets(pin.shaft)) > 2 { return none }
  }

  if frame.assembly.pins.any(pin => beams.any(beam => beam.meets(pin.shaft))) {
    none
  } else {
    brace
  }
}

pub data End { hole: Hole, point: Point }

pub fn singles(frame: Frame, a: End, b: End) -> List<Brace> {
  beams_through(frame, a.point, b.point).flat_map(beam => {
    far = hole_at(beam, first_new_beam, b.point) else return []
    build(
      frame,
      [beam],
      [(a.hole, Hole { beam: first_new_beam, number: beam.origin_hole }), (b.hole, far)],
    )
  })
}

// Every one-beam brace from a hole on the grid to any hole of the other member. That includes those
// that the search leaves out.
pub fn unrestricted_singles(frame: Frame, start: Size, end: Size) -> List<Brace> {
  member = frame.assembly.beams[end]
  var braces = List<Brace>()
  for a in ends_of(frame, start) {
    for number in 1..=member.size.holes {
      spot = member.spot(number)
      shift = Shift { run: spot.x - a.point.x * spot.per, rise: spot.y - a.point.y * spot.per }
      for beam in beams_through(frame, a.point, a.point.moved(shift) else panic("it's close by")) {
        near = Hole { beam: first_new_beam, number: beam.origin_hole }
        far = Hole { beam: first_new_beam, number: beam.hole_at(spot) else continue }
        braces.append(build(frame, [beam], [(a.hole, near), (Hole { beam: end, number }, far)]))
      }
    }
  }

  braces
}

fn join(
  frame: Frame,
  a: End,
  b: End,
  first: Beam,
  second: Beam,
  joints: [(Hole, Hole)],
) -> List<Brace> {
  var pins: List<(Hole, Hole)> = [
    (a.hole, Hole { beam: first_new_beam, number: first.origin_hole }),
  ]
  pins.extend(joints)
  pins.push((b.hole, Hole { beam: second_new_beam, number: second.origin_hole }))
  build(frame, [first, second], pins)
}

fn cross(p: Point, q: Point, run: Int, rise: Int) -> Int { (q.x - p.x) * rise - (q.y - p.y) * run }

fn is_offered_elbow(frame: Frame, a: End, b: End, at: Point) -> Bool {
  is_off_members = [a, b].all(end => {
    along = frame.assembly.beams[end.hole.beam].line.heading.shift
    cross(end.point, at, along.run, along.rise) != 0
  })

  (p, q) = (a.point, b.point)
  is_off_members
    and [p, q].any(end => end.x != at.x and end.y != at.y)
    and cross(p, at, q.x - p.x, q.y - p.y) != 0
    and (p.x - at.x) * (q.x - at.x) + (p.y - at.y) * (q.y - at.y) <= 0
}

fn elbows(frame: Frame, a: End, b: End) -> List<Brace> {
  var braces = List<Brace>()
  for x in a.point.x - 12..=a.point.x + 12 {
    for y in a.point.y - 12..=a.point.y + 12 {
      at = Point { x, y }
      if not is_offered_elbow(frame, a, b, at) { continue }

      seconds = beams_through(frame, b.point, at)
        .filter(beam => hole_at(beam, second_new_beam, at) is not none)
      if seconds.is_empty() { continue }

      for first in beams_through(frame, a.point, at) {
        near = hole_at(first, first_new_beam, at) else continue
        for second in seconds {
          far = hole_at(second, second_new_beam, at) else continue
          braces.append(join(frame, a, b, first, second, [(near, far)]))
        }
      }
    }
  }

  braces
}

// The holes that two beams share between the members.
fn shared_holes(first: Beam, second: Beam) -> List<(Hole, Hole)> {
  var pairs = List<(Hole, Hole)>()
  for number in first.origin_hole + 1..=first.size.holes {
    if second.hole_at(first.spot(number)) is some(other) and other > second.origin_hole {
      pairs.push(
        (Hole { beam: first_new_beam, number }, Hole { beam: second_new_beam, number: other })
      )
    }
  }

  pairs
}

fn splices(frame: Frame, a: End, b: End) -> List<Brace> {
  var braces = List<Brace>()
  seconds = beams_through(frame, b.point, a.point)
  for first in beams_through(frame, a.point, b.point) {
    for second in seconds {
      pairs = shared_holes(first, second)
      for i, near in pairs {
        for far in pairs[i + 1..] { braces.append(join(frame, a, b, first, second, [near, far])) }
      }
    }
  }

  braces
}

fn ends_of(frame: Frame, member: Size) -> List<End> {
  beam = frame.assembly.beams[member]
  var ends = List<End>()
  for number in 1..=beam.size.holes {
    ends.push(End {
      hole: Hole { beam: member, number },
      point: beam.spot(number).point() else continue,
    })
  }

  ends
}

// The members' holes that a brace could join: those that are neither level nor one above the other.
pub fn slanted_pairs(sample: Sample) -> List<(End, End)> {
  var pairs = List<(End, End)>()
  for a in ends_of(sample.frame, sample.start) {
    for b in ends_of(sample.frame, sample.end) {
      if a.point.x != b.point.x and a.point.y != b.point.y { pairs.push((a, b)) }
    }
  }

  pairs
}

// Every brace that can be built between the members, in every place and every form.
fn every_brace(sample: Sample) -> List<Option> {
  var options = List<Option>()
  for (a, b) in slanted_pairs(sample) {
    shift = Shift { run: b.point.x - a.point.x, rise: b.point.y - a.point.y }
    for kind in Kind.all {
      braces = match kind {
        :single => singles(sample.frame, a, b)
        :elbow => elbows(sample.frame, a, b)
        :splice => splices(sample.frame, a, b)
      }

      for brace in take braces { options.push(Option { kind, shift, brace }) }
    }
  }

  options
}

// What sets an option apart in a listing. Its hole in the first member only counts if every place
// is asked for.
data Entry { kind: Int, run: Int, rise: Int, hole: Int }

Entry is Ordered

fn entry_of(option: Option, request: Request) -> Entry {
  Entry {
    kind: Int(option.kind),
    run: option.shift.run,
    rise: option.shift.rise,
    hole: if request.every_place { option.brace.pins()[0].from.number } else { 0 },
  }
}

// The entries that should be listed, each with all its forms.
fn model_listing(possible: [Option], request: Request) -> Map<Entry, List<Option>> {
  var listing = possible
    .filter(option => not (request.straight and option.kind is :elbow))
    .group_by(option => entry_of(option, request))

  // Two beams aren't offered where one will do.
  entries = listing.keys()
  listing.retain((entry, _) => {
    single = Entry { ..entry, kind: Int(Kind.single) }
    entry == single or not entries.has(single)
  })

  listing
}

// What decides between an option's forms, in order. Less is better.
data Form {
  extra: Int,
  bend: Int,
  slack: Int,
  pin_layers: Int,
  layers: List<Int>,
  beam_length: Int,
  pins: List<Int>,
}

Form is Ordered

fn way_between(from: Pin, to: Pin) -> (F64, F64) {
  (a, b) = (from.shaft.spot(), to.shaft.spot())
  (F64(b.x) / F64(b.per) - F64(a.x) / F64(a.per), F64(b.y) / F64(b.per) - F64(a.y) / F64(a.per))
}

fn millionths(number: F64) -> Int { (number * 1e6).round().to_int() else panic("it's finite") }

// The angle by which an elbow turns.
fn bend_of(pins: [Pin]) -> F64 {
  [start, elbow, end] = pins else return 0.0
  ((x, y), (u, v)) = (way_between(start, elbow), way_between(elbow, end))
  (x * v - y * u).abs().atan2(x * u + y * v)
}

// The distance between a splice's middle pins.
fn lap_of(pins: [Pin]) -> F64 {
  [_, near, far, _] = pins else return 0.0
  (run, rise) = way_between(near, far)
  run.hypot(rise)
}

fn form_of(brace: Brace) -> Form {
  beams = brace.assembly.beams
  lengths = brace.pins().map(pin => pin.shaft.high - pin.shaft.low + 1)
  exact = brace.pins().sum(pin => (beams[pin.from.beam].layer - beams[pin.to.beam].layer).abs() + 1)
  Form {
    extra: lengths.sum() - exact,
    bend: millionths(bend_of(brace.pins())),
    slack: -millionths(lap_of(brace.pins())),
    pin_layers: lengths.sum(),
    layers: brace.beams().map(beam => Int(beam.layer)),
    beam_length: brace.beams().sum(beam => (beam.size.holes - 1) * beam.size.spacing.halves),
    pins: lengths,
  }
}

fn expect_listing(sample: Sample, request: Request, possible: [Option]) {
  listing = model_listing(possible, request)
  found = find_options(sample.frame, request)
  (listed, possible_entries) = (found.map(option => entry_of(option, request)), listing.keys())
  sample.check(listed.sorted() == possible_entries.sorted(), "{possible_entries}, not {listed}")

  var ranks = List<(Int, F64)>()
  for option in found {
    forms = listing.get(entry_of(option, request)) else panic("the entries are the same")
    sample.check(forms.has(option), "only braces that can be built")

    shown = form_of(option.brace)
    best = forms.map(form => form_of(form.brace)).min() else panic("an entry has a form")
    sample.check(shown == best, "{best}, not {shown}, for {entry_of(option, request)}")

    [first, .., last] = option.brace.pins() else panic("a brace has a pin at each end")
    expect first.from.beam == sample.start and last.from.beam == sample.end

    (run, rise) = way_between(first, last)
    miss = ((rise / run).abs().atan().to_degrees() - 30.0).abs()
    ranks.push((option.brace.beams().size + option.brace.pins().size, (miss * 1000.0).round()))
  }

  expect ranks.is_sorted()
}

test "lists the same options as trying everything, in order and each in its best form" {
  set_time_limit(120s)
  (layout, count) = each((Layout.scattered, 3000), (Layout.rails, 300))
  var kinds = Set<Kind>()
  for seed in 0..count {
    sample = Sample(layout, seed)
    possible = every_brace(sample)
    for option in find_options(sample.frame, sample.request()) { kinds.add(option.kind) }
    for every_place in [false, true] {
      for straight in [false, true] {
        expect_listing(sample, Request { ..sample.request(), every_place, straight }, possible)
      }
    }
  }

  expect kinds.size == 3
}

test "with stand-ins, it still lists what trying everything does, each in its best form" {
  set_time_limit(120s)
  first_seed = 300 * each(0..2)
  var stand_ins = List<Kind>()
  for seed in first_seed..first_seed + 300 {
    sample = short_of_pins(seed)
    possible = every_brace(sample)
    for option in find_options(sample.frame, sample.request()) {
      if form_of(option.brace).extra > 0 { stand_ins.push(option.kind) }
    }

    for every_place in [false, true] {
      for straight in [false, true] {
        expect_listing(sample, Request { ..sample.request(), every_place, straight }, possible)
      }
    }
  }

  expect Kind.all.all(kind => stand_ins.count(other => other == kind) > 10)
}

test "a brace that can be built with exact pins looks the same when stand-ins are allowed" {
  set_time_limit(120s)
  layout = each(Layout.all)
  var kept = 0
  for seed in 0..1500 {
    sample = Sample(layout, seed)
    request = Request { ..sample.request(), every_place: seed % 2 == 0 }
    found = find_options(read_frame(sample.text, long_pins: true), request)
    for exact in find_options(sample.frame, request) {
      single = Entry { ..entry_of(exact, request), kind: Int(Kind.single) }
      gives_way =
        exact.kind is not :single and found.any(option => entry_of(option, request) == single)
      sample.check(found.has(exact) != gives_way, "the same form, unless one beam will now do")
      if not gives_way { kept += 1 }
    }
  }

  expect kept > 100
}
