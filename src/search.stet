// Finds the best ways to brace two members. An option's rank depends only on its kind and on the
// shift between its ends, so they're tried in order of rank, until there are enough.

import ./assembly { Hole }
import ./beams { Shaft }
import ./brace { Brace }
import ./fitting { Anchor, Fit, best_fit, fit_one, has_room_for_pin }
import ./frame { Frame }
import ./grid { Shift, Side, Triangle, triangles_up_to }
import ./layers { Layering, layers_for_one, layers_for_two, layers_reached_from, with_less_extra }
import ./room { has_room_for_legs, has_room_for_single }
import ./routes { Ends, bends_across, leg_along }
import ./slope { Slope }
import ./splice { best_lap_among, best_lap_at, fit_splice }

// `start` and `end` are the members' positions among the frame's beams.
pub data Request {
  start: Size,
  end: Size,
  slope: Slope,
  top: Int,
  every_place: Bool = false,
  straight: Bool = false,
} where start != end

// In order of how many parts they take.
pub table Kind | pins: Int {
  single       | 2
  elbow        | 3
  splice       | 4
}

// `shift` is the way from the pin in the first member to the pin in the second.
pub data Option { kind: Kind, shift: Shift, brace: Brace }

// The positions of the two members that it joins, among the frame's beams.
pub fn Option.members(self) -> (Size, Size) {
  [first, .., last] = @brace.pins() else panic("a brace has a pin at each end")
  (first.from.beam, last.from.beam)
}

// Whether `shift` is what you'd measure between the brace's end pins, which are on the grid.
spec fn Option.has_true_shift(self) -> Bool {
  from = @brace.pins().first()?.shaft.spot().point() else return false
  to = @brace.pins().last()?.shaft.spot().point() else return false
  @shift.run == to.x - from.x and @shift.rise == to.y - from.y
}

// Fewer parts come first, then the closest to the slope, and then the longest.
spec fn Option.may_precede(self, later: Option, slope: Slope) -> Bool {
  parts = @brace.beams().size + @brace.pins().size
  later_parts = later.brace.beams().size + later.brace.pins().size
  parts < later_parts or (parts == later_parts and is_as_good(@shift, later.shift, slope))
}

spec fn are_ranked(options: [Option], slope: Slope) -> Bool {
  every later in 0..options.size {
    every at in 0..later { options[at].may_precede(options[later], slope) }
  }
}

spec fn is_as_good(a: Shift, b: Shift, slope: Slope) -> Bool {
  slope.miss(a) < slope.miss(b)
    or (slope.miss(a) == slope.miss(b) and a.length_squared() >= b.length_squared())
}

// Pairs of holes that are the same shift apart, of which only the one with the best fit is shown.
// Where one beam will do, two aren't offered.
data Span { shift: Shift, places: List<Ends>, has_single: Bool = false }

spec fn is_on(anchor: Anchor, frame: Frame, member: Size) -> Bool {
  anchor.hole.beam == member
    and frame.assembly.beams.get(member) is some(beam)
    and beam.spot(anchor.hole.number).point() == anchor.point
}

spec fn are_between(places: [Ends], shift: Shift, frame: Frame, request: Request) -> Bool {
  every ends in places {
    is_on(ends.start, frame, request.start)
      and is_on(ends.end, frame, request.end)
      and ends.start.point.shift_to(ends.end.point) == shift
  }
}

spec fn Span.is_bridged_by(self, fit: Fit, kind: Kind, frame: Frame) -> Bool {
  fit.pins.size == kind.pins
    and any ends in @places { fit.links(frame, ends.start.hole, ends.end.hole) }
}

// The member's holes that are on the grid, and have room for one of the spare pins.
pub fn anchors_of(frame: Frame, member: Size) -> List<Anchor> {
  claim every anchor in result { is_on(anchor, frame, member) }

  beam = frame.assembly.beams[member]
  layers = layers_reached_from(beam.layer, frame.spares)
  var anchors = List<Anchor>()
  for number in 1..=beam.size.holes {
    point = beam.spot(number).point() else continue
    shafts = layers.map(((layer, length)) => {
      Shaft.between(beam.line, beam.offset(number), beam.layer, layer).with_length(length)
    })

    if not shafts.any(shaft => has_room_for_pin(frame.assembly, shaft, member)) { continue }

    hole = Hole { beam: member, number }
    anchors.push(Anchor { hole, point, layer: beam.layer, along: beam.line.heading.shift })
  }

  anchors
}

// Lists the slanted spans, closest to the slope first. Of two that are as close, the longer one is
// first, since it holds better.
fn ranked_spans(frame: Frame, request: Request) -> List<Span> {
  claim every span in result { are_between(span.places, span.shift, frame, request) }
  claim every later in 0..result.size {
    every at in 0..later {
      is_as_good(result[at].shift, result[later].shift, request.slope)
    }
  }

  var by_shift = Map<Shift, List<Ends>>()
  far_anchors = anchors_of(frame, request.end)
  for start in anchors_of(frame, request.start) {
    // Each pair of holes is filed under its own shift.
    invariant every shift, places in by_shift { are_between(places, shift, frame, request) }

    for end in far_anchors {
      shift = start.point.shift_to(end.point)
      if shift.is_slanted() { by_shift.get_or_insert(shift, []).push(Ends { start, end }) }
    }
  }

  var spans = List<Span>()
  for shift, places in by_shift {
    // That stays true when the places are split up.
    invariant every span in spans { are_between(span.places, span.shift, frame, request) }

    if request.every_place {
      for ends in places { spans.push(Span { shift, places: [ends] }) }
    } else {
      spans.push(Span { shift, places })
    }
  }

  spans.sort_by(span => (request.slope.miss(span.shift), -span.shift.length_squared()))
  spans
}

fn find_single(frame: Frame, span: Span) -> Fit? {
  claim if result is some(fit) { span.is_bridged_by(fit, :single, frame) }

  heading = try span.shift.triangle()
  first = try span.places.first()
  for (layer, pins) in layers_for_one(first.start.layer, first.end.layer, frame.spares) {
    for lengths in pins.orders() {
      // A shorter beam fits wherever a longer one does, so no later place can be better.
      for ends in span.places {
        leg = try leg_along(ends.start, heading)
        if fit_one(frame, leg, ends.end, layer, lengths) is some(fit) { return fit }
      }
    }
  }

  none
}

// What the search for two-beam braces works out just once. A kind that the spares can't make has no
// layerings, and isn't searched for.
data TwoBeamChoices {
  longest: Side,
  triangles: List<Triangle>,
  elbow_layerings: List<Layering>,
  splice_layerings: List<Layering>,
}

fn two_beam_choices(frame: Frame, request: Request) -> TwoBeamChoices {
  longest = frame.spares.beam_sizes().last()?.span() else 0
  start = frame.assembly.beams[request.start].layer
  end = frame.assembly.beams[request.end].layer
  if not frame.spares.has_two_beams() {
    return TwoBeamChoices { longest, triangles: [], elbow_layerings: [], splice_layerings: [] }
  }

  TwoBeamChoices {
    longest,
    triangles: triangles_up_to(longest),
    elbow_layerings: layers_for_two(start, end, :elbow, frame.spares),
    splice_layerings: layers_for_two(start, end, :splice, frame.spares),
  }
}

fn find_elbow(frame: Frame, span: Span, choices: TwoBeamChoices) -> Fit? {
  claim if result is some(fit) { span.is_bridged_by(fit, :elbow, frame) }

  if choices.elbow_layerings.is_empty() { return none }

  bends = bends_across(span.shift, choices.triangles, choices.longest)
  var best: Fit? = none, layerings = choices.elbow_layerings[..]
  for tied in bends.chunks_by(bend => bend.sharpness()) {
    routes = tied.flat_map(bend => span.places.filter_map(ends => bend.route(ends)))
    if not routes.any(route => has_room_for_legs(frame, route, layerings)) { continue }

    (fit, extra) = best_fit(frame, routes, layerings) else continue
    best = fit
    layerings = with_less_extra(layerings, extra)
    if layerings.is_empty() { break }
  }

  best
}

fn find_splice(frame: Frame, span: Span, choices: TwoBeamChoices) -> Fit? {
  claim if result is some(fit) { span.is_bridged_by(fit, :splice, frame) }

  if choices.splice_layerings.is_empty() or span.shift.triangle() is none { return none }

  lap = try best_lap_among(frame, span.places, choices.splice_layerings)
  fit_splice(frame, span.places, lap)
}

fn find_option(frame: Frame, kind: Kind, span: Span, choices: TwoBeamChoices) -> Option? {
  claim if result is some(option) { option.brace.suits(frame) }
  claim if result is some(option) {
    option.shift == span.shift and option.brace.pins().size == kind.pins
  }

  claim every request: Request {
    if result is some(option) and are_between(span.places, span.shift, frame, request) {
      option.brace.joins(request.start, request.end) and option.has_true_shift()
    }
  }

  fit = try match kind {
    :single => find_single(frame, span)
    :elbow => find_elbow(frame, span, choices)
    :splice => find_splice(frame, span, choices)
  }

  Option { kind, shift: span.shift, brace: fit.attach_to(frame) }
}

pub fn find_options(frame: Frame, request: Request) -> List<Option> {
  claim every option in result { option.brace.suits(frame) }
  claim every option in result { option.brace.joins(request.start, request.end) }
  claim every option in result { option.has_true_shift() }
  claim are_ranked(result, request.slope)

  choices = two_beam_choices(frame, request)
  var spans = ranked_spans(frame, request), options = List<Option>()
  for done, kind in Kind.all {
    // Each kind takes one more pin than the one before it.
    invariant every option in options { option.brace.pins().size < 2 + done }

    if request.straight and kind is :elbow { continue }

    for at, edit span in spans {
      invariant are_ranked(options, request.slope)
      invariant every option in options { option.brace.joins(request.start, request.end) }
      invariant every option in options { option.brace.pins().size <= kind.pins }

      // No span that's left can beat an option of this kind that's been found.
      invariant every option in options {
        option.brace.pins().size < kind.pins or every later in at..spans.size {
          is_as_good(option.shift, spans[later].shift, request.slope)
        }
      }

      if options.size >= request.top { return options }
      if span.has_single { continue }

      found = find_option(frame, kind, span, choices) else continue
      prove found.brace.joins(request.start, request.end)
      prove every option in options { option.may_precede(found, request.slope) }
      options.push(found)
      span.has_single = kind is :single
    }
  }

  options
}

// Whether the options that were found are all elbows, though there's a brace with no hinge.
pub fn hides_straight_brace(frame: Frame, request: Request, found: [Option]) -> Bool {
  found.all(option => option.kind is :elbow)
    and not find_options(frame, Request { ..request, top: 1, straight: true }).is_empty()
}

pub fn best_single(frame: Frame, request: Request) -> Brace? {
  for span in ranked_spans(frame, request) {
    if find_single(frame, span) is some(fit) { return fit.attach_to(frame) }
  }

  none
}

// The one beam or the splice between two holes that are a whole-number triangle apart, in the form
// that --every-place shows. A plan asks about millions of holes, so the room is measured first.
pub fn straight_option(frame: Frame, kind: Kind, ends: Ends) -> Option? {
  require kind is not :elbow
  claim if result is some(option) { option.brace.suits(frame) }

  fit = if kind is :splice {
    lap = try best_lap_at(frame, ends)
    fit_splice(frame, [ends], lap)
  } else {
    if not has_room_for_single(frame, ends) { return none }
    try find_single(frame, Span { shift: ends.shift(), places: [ends] })
  }

  Option { kind, shift: ends.shift(), brace: fit.attach_to(frame) }
}
