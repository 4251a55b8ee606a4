import ./frame { read_frame }
import ./helpers { beam, corner }

fn attach_diagonal(spares: Str) -> Brace {
  attach(
    read_frame("{corner}\n{spares}"),
    [beam(6, (8, 0), (0, 6), 3)],
    [
      (Hole { beam: 0, number: 5 }, Hole { beam: 2, number: 1 }),
      (Hole { beam: 1, number: 4 }, Hole { beam: 2, number: 6 }),
    ],
  )
}

test "a brace takes spare parts, and those in the frame don't count" {
  spares = ["spare 1 beam of 6 holes", "spare 1 pin of 3 layers", "spare 1 pin of 2 layers"]
  expect attach_diagonal(spares.join("\n")).parts().size == 3

  missing = spares[each(0..3)]
  expect attach_diagonal(spares.filter(line => line != missing).join("\n")) fails OutOfStock {}
}
