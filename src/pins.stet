// Chooses a brace's pins from the spares, once it's known how long each has to be.

import ./beams { PinLength }
import ./parts { Stock }

// The spare pins, as (length, count) with the shortest first.
pub type Tray { kinds: List<(PinLength, Size)>, long_pins: Bool }

pub fn Tray.of(spares: Stock) -> Tray {
  kinds = spares.pin_lengths().map(length => (PinLength(length), spares.count(:pin(length))))
  Tray { kinds, long_pins: spares.long_pins }
}

// `needed` has the exact lengths, from A on. `extra` is how much longer those taken are in all.
pub type Pins { needed: List<Int>, taken: List<PinLength>, pub readonly extra: Int }

// Takes the shortest that's left for each pin in turn. A shorter pin fits wherever a longer one
// does, so if any of the spares would fit, these do in some order, and have the least extra length.
pub fn Tray.pins_for(self, needed: [Int]) -> Pins? {
  var taken = List<PinLength>()
  for exact in needed {
    // No pin joins two beams on one layer.
    if exact < 2 { return none }

    long_enough = @kinds[@kinds.partition_point(kind => kind.0 < exact)..]
    (length, _) = try long_enough.first_where(
      ((length, count)) => taken.count(other => other == length) < count
    )
    if length > exact and not @long_pins { return none }
    taken.push(length)
  }

  Pins { needed, taken, extra: taken.sum(length => Int(length)) - needed.sum() }
}

pub fn Pins.length(self) -> Int { @taken.sum(length => Int(length)) }

// Lists the ways to hand the pins out, as their lengths from A on. Those that give A the shortest
// are first, and so on for B and the rest.
pub fn Pins.orders(self) -> List<List<PinLength>> {
  if @extra == 0 { [@taken] } else { orders_of(@taken.sorted(), @needed) }
}

// `lengths` has the shortest first.
fn orders_of(lengths: [PinLength], needed: [Int]) -> List<List<PinLength>> {
  exact = needed.first() else return [[]]
  var orders = List<List<PinLength>>()
  for at, length in lengths {
    if length < exact or lengths[..at].has(length) { continue }

    for rest in orders_of(lengths[..at] + lengths[at + 1..], needed[1..]) {
      orders.push([length] + rest)
    }
  }

  orders
}
