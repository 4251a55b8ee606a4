import ./brace { Brace }
import ./fitting { Fit, best_fit }
import ./frame { read_frame }
import ./layers { layers_for_two }
import ./routes { laps_along, splice_route }
import ./samples { Layout, Sample, linkage, linkage_short_of_pins, short_of_pins }
import ./search { Option, Request, anchors_of, find_options, straight_option }
import ./splice { best_lap_at }

// The best splice at any of the places, which are the same shift apart. It measures nothing, but
// slides the beams along every lap, widest first.
fn slid_splice(frame: Frame, places: [Ends]) -> Brace? {
  length = try places[0].shift().triangle()?.length
  layerings = layers_for_two(places[0].start.layer, places[0].end.layer, :splice, frame.spares)
  var fits = List<(Fit, Int)>()
  for width in reverse 1..length {
    routes = laps_along(length, width, frame.spares)
      .flat_map(((near, far)) => places.map(ends => splice_route(ends, length, near, far)))
    fits.push(best_fit(frame, routes, layerings) else continue)
  }

  (fit, _) = try fits.min_by(((_, extra)) => extra)
  fit.attach_to(frame)
}

// Compares each place with the listing, which doesn't measure the room for one beam, and the
// listing's splices with sliding. Returns the listing.
fn compare_places(sample: Sample) -> List<Option> {
  frame = sample.frame
  listed = find_options(frame, Request { ..sample.request(), every_place: true, straight: true })
  var places = List<Ends>()
  for start in anchors_of(frame, sample.start) {
    for end in anchors_of(frame, sample.end) {
      ends = Ends { start, end }
      if not ends.shift().is_slanted() or ends.shift().triangle() is none { continue }

      places.push(ends)
      here = listed.first_where(option => {
        option.shift == ends.shift() and option.brace.pins()[0].from == start.hole
      })

      is_single = here?.kind is some(:single)
      sample.check(has_room_for_single(frame, ends) == is_single, "room for one beam if it fits")
      if not is_single {
        sample.check((best_lap_at(frame, ends) is none) == (here is none), "a lap if a splice fits")
        sample.check(here?.brace == slid_splice(frame, [ends]), "the splice that sliding finds")
      }

      found = straight_option(frame, if is_single { :single } else { :splice }, ends)
      sample.check(found == here, "the form that's listed")
    }
  }

  for option in find_options(frame, Request { ..sample.request(), straight: true }) {
    if option.kind is :splice {
      slid = slid_splice(frame, places.filter(ends => ends.shift() == option.shift))
      sample.check(option.brace == slid, "the splice's best place")
    }
  }

  listed
}

test "there's room exactly where a brace is listed, and it comes out in the same form" {
  set_time_limit(120s)
  var options = List<Option>()
  for seed in 0..1500 {
    for layout in Layout.all { options.append(compare_places(Sample(layout, seed))) }

    text = linkage(seed)
    options.append(compare_places(Sample { text, frame: read_frame(text), start: 1, end: 0 }))
  }

  expect options.count(option => option.kind is :single) > 500
  expect options.count(option => option.kind is :splice) > 500
}

test "the same holds with stand-ins" {
  set_time_limit(120s)
  var options = List<Option>()
  for seed in 0..3000 { options.append(compare_places(short_of_pins(seed))) }

  for seed in 0..1000 {
    text = linkage_short_of_pins(seed)
    options.append(compare_places(Sample {
      text,
      frame: read_frame(text, long_pins: true),
      start: 1,
      end: 0,
    }))
  }

  options.retain(
    option => option.brace.pins().any(pin => option.brace.assembly.extra_length(pin) > 0)
  )
  expect options.count(option => option.kind is :single) > 300
  expect options.count(option => option.kind is :splice) > 300
}
