// Finds the best ways to brace two members. An option's rank depends only on its kind and on the
// shift between its ends, so they're tried in order of rank, until there are enough.

import ./assembly { Hole }
import ./brace { Brace }
import ./fitting { Anchor, Leg, fit_one }
import ./frame { Frame }
import ./grid { Line, Offset, Shift }
import ./layers { layers_for_one }
import ./slope { Slope }

// `start` and `end` are the members' positions among the frame's beams.
pub data Request { start: Size, end: Size, slope: Slope, top: Size, every_place: Bool = false }
  where start != end

// `shift` is the way from the pin in the first member to the pin in the second.
pub data Option { shift: Shift, brace: Brace }

data Ends { start: Anchor, end: Anchor }

// Pairs of holes that are the same shift apart, of which only the first that works is shown.
data Span { shift: Shift, places: List<Ends> }

fn anchors_of(frame: Frame, member: Size) -> List<Anchor> {
  beam = frame.assembly.beams[member]
  var anchors = List<Anchor>()
  for number in 1..=beam.size.holes {
    point = beam.spot(number).point() else continue
    anchors.push(Anchor { hole: Hole { beam: member, number }, point, layer: beam.layer })
  }

  anchors
}

// Lists the slanted spans, closest to the slope first. Of two that are as close, the longer one is
// first, since it holds better.
fn ranked_spans(frame: Frame, request: Request) -> List<Span> {
  var by_shift = Map<Shift, List<Ends>>()
  far_anchors = anchors_of(frame, request.end)
  for start in anchors_of(frame, request.start) {
    for end in far_anchors {
      shift = start.point.shift_to(end.point)
      if shift.is_slanted() { by_shift.get_or_insert(shift, []).push(Ends { start, end }) }
    }
  }

  var spans = List<Span>()
  for shift, places in by_shift {
    if request.every_place {
      for ends in places { spans.push(Span { shift, places: [ends] }) }
    } else {
      spans.push(Span { shift, places })
    }
  }

  spans.sort_by(span => (request.slope.miss(span.shift), -span.shift.length_squared()))
  spans
}

fn find_single(frame: Frame, span: Span) -> Brace? {
  heading = try span.shift.triangle()
  reach = try Offset.of(heading.length)
  for ends in span.places {
    leg = Leg {
      anchor: ends.start,
      line: Line { origin: ends.start.point, heading },
      joints: [reach],
    }

    for layer in layers_for_one(ends.start.layer, ends.end.layer, frame.spares) {
      if fit_one(frame, leg, ends.end, layer) is some(brace) { return brace }
    }
  }

  none
}

pub fn find_options(frame: Frame, request: Request) -> List<Option> {
  claim every option in result { option.brace.suits(frame) }

  var options = List<Option>()
  for span in ranked_spans(frame, request) {
    if options.size >= request.top { break }
    if find_single(frame, span) is some(brace) { options.push(Option { shift: span.shift, brace }) }
  }

  options
}
