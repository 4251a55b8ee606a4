import random

// The stock has a pin for each of the lengths.
fn tray(lengths: [Int], long_pins: Bool = true) -> Tray {
  var stock = Stock.new(long_pins)
  for length in lengths { stock.set(:pin(length), stock.count(:pin(length)) + 1) }
  Tray.of(stock)
}

test "exact pins are taken where there are enough" {
  pins = tray([2, 2, 3, 4], each(false, true)).pins_for([2, 3, 2]) else panic("there are enough")
  expect pins.extra == 0 and pins.orders() == [[2, 3, 2]]
}

test "a longer pin stands in only if that's allowed, and a shorter one never does" {
  expect tray([2, 3]).pins_for([2, 2])?.extra == 1
  expect tray([2, 3], long_pins: false).pins_for([2, 2]) is none
  expect tray([2, 3]).pins_for([3, 3]) is none
  expect tray([3]).pins_for([2, 2]) is none
}

expect tray([2, 2]).pins_for([2, 1]) is none

test "A gets the shortest first, and then B" {
  pins = tray([2, 3, 5, 6]).pins_for([2, 3, 2]) else panic("there are enough")
  expect pins.extra == 3 and pins.orders() == [[2, 3, 5], [2, 5, 3], [3, 5, 2], [5, 3, 2]]
}

// Every way to give each place a different one of the pins, that's from its least to its most.
fn every_choice(owned: [Int], places: [(Int, Int)]) -> List<List<Int>> {
  (least, most) = places.first() else return [[]]
  var choices = List<List<Int>>()
  for at, length in owned {
    if not least <= length <= most { continue }
    for rest in every_choice(owned[..at] + owned[at + 1..], places[1..]) {
      choices.push([length] + rest)
    }
  }

  choices
}

test "whatever room each pin has, the first order that fits is the best of all choices" {
  var rng = random.new(1), reordered = 0
  for _ in 0..5000 {
    owned = List.filled_by(rng.below(8), _ => 2 + rng.below(5))
    needed = List.filled_by(2 + rng.below(3), _ => 2 + rng.below(3))
    places = needed.map(exact => (exact, exact + rng.below(5)))
    choices = every_choice(owned, places)
    best = choices.min_by(choice => (choice.sum(), choice[..]))

    pins = tray(owned).pins_for(needed)
    orders = (pins?.orders() else []).map(order => order.map(length => Int(length)))
    chosen = orders.find_where(order => choices.has(order))
    expect (owned, places, chosen.map(at => orders[at])) == (owned, places, best)
    if best is some(choice) { expect pins?.extra == choice.sum() - needed.sum() }
    if chosen is some(at) and at > 0 { reordered += 1 }
  }

  expect reordered > 100
}
