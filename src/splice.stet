// Decides a splice. Measuring the room settles its layers and the width of its lap, and then only
// that lap has to be fitted with beams.

import ./fitting { Fit, best_fit }
import ./frame { Frame }
import ./grid { Offset }
import ./layers { Layering, layers_among }
import ./room { SpliceRoom }
import ./routes { Ends, laps_along, splice_route }

// The layers of a splice's two beams, and the distance between its middle pins.
pub data Lap { layering: Layering, width: Int }

// The best lap has the least extra length of pins, then the greatest width, and then the best
// layers. `layerings` have to be in order of rank, so a later one wins only by being wider.
fn best_lap(frame: Frame, room: SpliceRoom, layerings: [Layering]) -> Lap? {
  var best: Lap? = none
  for layering in layerings {
    if best is some(lap) and lap.layering.pins.extra < layering.pins.extra { break }

    width = room.widest_lap(frame, layering, best?.width else 0) else continue
    best = Lap { layering, width }
  }

  best
}

// The best lap between two holes. It pairs only the layers that are open there.
pub fn best_lap_at(frame: Frame, ends: Ends) -> Lap? {
  room = try SpliceRoom.between(frame, ends)
  (start, end) = (ends.start.layer, ends.end.layer)
  open = layers_among(room.first_layers, room.second_layers, start, end, :splice, frame.spares)
  best_lap(frame, room, open)
}

// The best lap at any of the places, which are the same shift apart on the same members. So they
// share their `layerings`, which a search lists just once.
pub fn best_lap_among(frame: Frame, places: [Ends], layerings: [Layering]) -> Lap? {
  var laps = List<Lap>()
  for ends in places {
    room = SpliceRoom.between(frame, ends) else continue
    lap = best_lap(frame, room, layerings) else continue
    laps.push(lap)

    // No later place can beat this one.
    if lap.layering == layerings[0] and lap.width == room.full_width { break }
  }

  laps.min_by(lap => (lap.layering.pins.extra, -lap.width, lap.layering.rank()))
}

// Picks the beams, and the place, for a lap that was found at one of the places.
pub fn fit_splice(frame: Frame, places: [Ends], lap: Lap) -> Fit {
  claim result.pins.size == 4
    and any ends in places { result.links(frame, ends.start.hole, ends.end.hole) }

  length: Offset = places[0].shift().triangle()?.length else panic("a lap is along a triangle")
  routes = laps_along(length, lap.width, frame.spares)
    .flat_map(((near, far)) => places.map(ends => splice_route(ends, length, near, far)))
  (fit, _) = best_fit(frame, routes, [lap.layering]) else panic("there was room for a splice")
  fit
}
