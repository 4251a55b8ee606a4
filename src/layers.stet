// Chooses the layers for a brace's beams. A pin has to be as long as the layers that it joins and
// crosses, so the spare pins decide which layers can be reached.

import ./beams { Layer, PinLength }
import ./parts { Stock }
import ./pins { Pins, Tray }

fn length_between(one: Layer, other: Layer) -> Int { (one - other).abs() + 1 }

// Each layer comes with the shortest spare pin that reaches it.
pub fn layers_reached_from(layer: Layer, spares: Stock) -> List<(Layer, PinLength)> {
  var reached = List<(Layer, PinLength)>(), shorter = 1
  for length in spares.pin_lengths() {
    least = if spares.long_pins { shorter + 1 } else { length }
    for exact in least..=length {
      for other in [layer - (exact - 1), layer + (exact - 1)] {
        reached.push((Layer.of(other) else continue, length))
      }
    }

    shorter = length
  }

  reached
}

// The layers on which one beam could be pinned to both members. The least extra length comes first,
// then shorter pins, and then lower layers.
pub fn layers_for_one(start: Layer, end: Layer, spares: Stock) -> List<(Layer, Pins)> {
  tray = Tray.of(spares)
  var plans = List<(Layer, Pins)>()
  for (layer, _) in layers_reached_from(start, spares) {
    pins = tray.pins_for([length_between(start, layer), length_between(end, layer)]) else continue
    plans.push((layer, pins))
  }

  plans.sort_by(((layer, pins)) => (pins.extra, pins.length(), layer))
  plans
}

// The layers of a brace's two beams, and the pins that it takes there.
pub data Layering { first: Layer, second: Layer, pins: Pins }

// The least extra length comes first, then shorter pins, and then lower layers.
pub fn Layering.rank(self) -> (Int, Int, Layer, Layer) {
  (@pins.extra, @pins.length(), @first, @second)
}

// The same for two beams, which are pinned to a member each, and `joints` times to each other.
pub fn layers_for_two(start: Layer, end: Layer, joints: Size, spares: Stock) -> List<Layering> {
  firsts = layers_reached_from(start, spares).map(reached => reached.0)
  seconds = layers_reached_from(end, spares).map(reached => reached.0)
  layers_among(firsts, seconds, start, end, joints, spares)
}

// The same, where only some layers are open to each beam.
pub fn layers_among(
  firsts: [Layer],
  seconds: [Layer],
  start: Layer,
  end: Layer,
  joints: Size,
  spares: Stock,
) -> List<Layering> {
  tray = Tray.of(spares)
  var plans = List<Layering>()
  for first in firsts {
    for second in seconds {
      var needed = List.filled(joints + 2, length_between(first, second))
      needed[0] = length_between(start, first)
      needed[joints + 1] = length_between(end, second)
      plans.push(Layering { first, second, pins: tray.pins_for(needed) else continue })
    }
  }

  plans.sort_by(plan => plan.rank())
  plans
}

// The plans that would beat a brace with that much extra length, whatever its shape. They're in the
// order of `layers_for_two`.
pub fn with_less_extra(plans: [Layering], extra: Int) -> [Layering] {
  plans[..plans.partition_point(plan => plan.pins.extra < extra)]
}
