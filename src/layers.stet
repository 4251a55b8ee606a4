// Chooses the layers for a brace's beams. A pin has to be as long as the layers that it joins and
// crosses, so the spare pins decide which layers can be reached.

import ./beams { Layer, PinLength }
import ./parts { Stock }
import ./pins { Pins, Tray }

// The length of a pin that's just long enough to join the two layers.
pub fn length_between(one: Layer, other: Layer) -> Int { (one - other).abs() + 1 }

// Each layer comes with the shortest spare pin that reaches it.
pub fn layers_reached_from(layer: Layer, spares: Stock) -> List<(Layer, PinLength)> {
  var reached = List<(Layer, PinLength)>(), shorter = 1
  for length in spares.pin_lengths() {
    least = if spares.long_pins { shorter + 1 } else { length }
    for exact in least..=length {
      for other in [layer - (exact - 1), layer + (exact - 1)] {
        reached.push((Layer.of(other) else continue, length))
      }
    }

    shorter = length
  }

  reached
}

// The layers on which one beam could be pinned to both members. The least extra length comes first,
// then shorter pins, and then lower layers.
pub fn layers_for_one(start: Layer, end: Layer, spares: Stock) -> List<(Layer, Pins)> {
  tray = Tray.of(spares)
  var choices = List<(Layer, Pins)>()
  for (layer, _) in layers_reached_from(start, spares) {
    pins = tray.pins_for([length_between(start, layer), length_between(end, layer)]) else continue
    choices.push((layer, pins))
  }

  choices.sort_by(((layer, pins)) => (pins.extra, pins.length(), layer))
  choices
}

// The layers of a brace's two beams, and the pins that it takes there.
pub data Layering { first: Layer, second: Layer, pins: Pins }

// The least extra length comes first, then shorter pins, and then lower layers.
pub fn Layering.rank(self) -> (Int, Int, Layer, Layer) {
  (@pins.extra, @pins.length(), @first, @second)
}

// How a brace's two beams are put together. `joints` is how many pins join them to each other.
pub table Coupling | joints: Size {
  elbow            | 1
  splice           | 2
}

// The layers on which two beams could be pinned to a member each, and to each other, in order of
// rank.
pub fn layers_for_two(
  start: Layer,
  end: Layer,
  coupling: Coupling,
  spares: Stock,
) -> List<Layering> {
  firsts = layers_reached_from(start, spares).map(reached => reached.0)
  seconds = layers_reached_from(end, spares).map(reached => reached.0)
  layers_among(firsts, seconds, start, end, coupling, spares)
}

// Like `layers_for_two`, where only some layers are open to each beam.
pub fn layers_among(
  firsts: [Layer],
  seconds: [Layer],
  start: Layer,
  end: Layer,
  coupling: Coupling,
  spares: Stock,
) -> List<Layering> {
  tray = Tray.of(spares)
  var layerings = List<Layering>()
  for first in firsts {
    for second in seconds {
      var needed = List.filled(coupling.joints + 2, length_between(first, second))
      needed[0] = length_between(start, first)
      needed[coupling.joints + 1] = length_between(end, second)
      layerings.push(Layering { first, second, pins: tray.pins_for(needed) else continue })
    }
  }

  layerings.sort_by(layering => layering.rank())
  layerings
}

// The layerings that would beat a brace with that much extra length, whatever its shape. They have
// to be in order of rank.
pub fn with_less_extra(layerings: [Layering], extra: Int) -> [Layering] {
  layerings[..layerings.partition_point(layering => layering.pins.extra < extra)]
}
