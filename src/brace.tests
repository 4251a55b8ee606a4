import ./frame { read_frame }
import ./helpers { beam, corner }

// The pin in the mast has to be 2 layers long.
fn attach_diagonal(spares: Str, mast_pin: PinLength = 2, long_pins: Bool = false) -> Brace {
  attach(
    read_frame("{corner}\n{spares}", long_pins),
    [beam(6, (8, 0), (0, 6), 3)],
    [
      Link { from: Hole { beam: 0, number: 5 }, to: Hole { beam: 2, number: 1 }, length: 3 },
      Link { from: Hole { beam: 1, number: 4 }, to: Hole { beam: 2, number: 6 }, length: mast_pin },
    ],
  )
}

test "a brace takes spare parts, and those in the frame don't count" {
  spares = ["spare 1 beam of 6 holes", "spare 1 pin of 3 layers", "spare 1 pin of 2 layers"]
  expect attach_diagonal(spares.join("\n")).parts().size == 3

  missing = spares[each(0..3)]
  expect attach_diagonal(spares.filter(line => line != missing).join("\n")) fails OutOfStock {}
}

test "a stand-in has to be allowed, and counts under its real length" {
  long = "spare 1 beam of 6 holes\nspare 2 pins of 3 layers"
  expect attach_diagonal(long, 3, long_pins: true).parts()[1..] == [:pin(3), :pin(3)]
  expect attach_diagonal(long, 3) fails StandInNotAllowed {}
  expect attach_diagonal(long, 2, long_pins: true) fails OutOfStock {}

  mixed = "spare 1 beam of 6 holes\nspare 1 pin of 3 layers\nspare 9 pins of 2 layers"
  expect attach_diagonal(mixed, 3, long_pins: true) fails OutOfStock {}
}
