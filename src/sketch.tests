import ./frame { read_frame }
import ./helpers { asking, beam }
import ./samples { crowded_samples }
import ./search { Kind, Request, find_options }

fn best_sketch(text: Str) -> List<Text> {
  options = find_options(read_frame(text), Request { ..asking("45deg", top: 1), straight: true })
  sketch(options[0].brace)
}

test "draws a splice on a slanted member" {
  lines = best_sketch("""
    beam base: 7 holes, hole 1 at (0, 0), toward (1, 0), layer 1
    beam ramp: 6 holes, hole 1 at (0, 0), toward (3, 4), layer 2
    pin base 1 to ramp 1
    spare 2 beams of 4 holes
    spare 1 beam of 5 holes
    spare 4 pins of 2 layers
    """)

  expect lines.join("\n") == """
    4  ·   ·   ·   D▄  ·   ·   ·
                 // ██
    3  ·   ·   //o · ▀█▄   ·   ·
              o        █C
    2  ·   · / ·   ·   ·▀█▄·   ·
            o             ██
    1  · o//   ·   ·   ·   ▀█B ·
        //                   ██
    0  *───o───o───o───o───o──▀A
       0   1   2   3   4   5   6
    """
}

test "a large brace far from the origin is shrunk to fit a terminal" {
  lines = best_sketch("""
    beam base: 200 holes, hole 1 at (-9000, -50), toward (0, -50), layer 1
    beam mast: 200 holes, hole 2 at (-9001, -49), toward (-9001, 0), layer 1
    spare 1 beam of 300 holes
    spare 2 pins of 2 layers
    """)

  expect lines.size <= 50 and lines.all(line => line.char_count() <= 104)
  expect ["A", "B"].all(letter => lines.any(line => line.contains(letter)))
}

test "a frame's beam is drawn leaning the way that it does" {
  strokes =
    [(3, 4), (-3, -4), (-3, 4), (3, -4)].map(((x, y)) => stroke_for(beam(6, (0, 0), (x, y), 1)))
  expect strokes == ['/', '/', '\\', '\\']
}

test "both pins of a short lap are lettered" {
  lines = best_sketch("""
    beam low: 2 holes, hole 1 at (0, 0), toward (-1, 0), layer 1
    beam high: 2 holes, hole 1 at (2.5, 6), toward (3, 6), layer 4
    spare 2 beams of 8 half-step holes
    spare 4 pins of 2 layers
    """)

  expect ["A", "B", "C", "D"].filter(letter => not lines.join("").contains(letter)) == []
}

// Where the letter is in the drawing, as a row and a column. The board's left edge is column 0.
fn cells_of(lines: [Text], letter: Char) -> List<(Int, Int)> {
  labels = lines[lines.size - 1]
  margin = labels.size - labels.trim_start().size
  var cells = List<(Int, Int)>()
  for row, line in lines {
    for column, mark in line.char_list() {
      if mark == letter { cells.push((row, column - margin)) }
    }
  }

  cells
}

test "every pin has its letter, in its own character or the next, at any scale" {
  set_time_limit(120s)
  var moved = Set<(Kind, Char)>()
  for sample in crowded_samples() {
    for option in find_options(sample.frame, sample.request()) {
      lines = sketch(option.brace)
      window = window_around(option.brace)
      for at, pin in option.brace.pins() {
        place = place_of(pin.shaft.spot())
        row = nearest(2.0 * (F64(window.top) - place.y) / F64(window.stride))
        column = nearest(4.0 * (place.x - F64(window.left)) / F64(window.stride))
        letter = "ABCD".char_list()[at]
        sample.check(
          cells_of(lines, letter) is [cell]
            and (cell.0 - row).abs() <= 1
            and (cell.1 - column).abs() <= 1,
          "{letter} at its pin in\n{lines.join("\n")}\n",
        )
        if cells_of(lines, letter) != [(row, column)] { moved.add((option.kind, letter)) }
      }
    }
  }

  // Letters gave way in braces of every kind, but never the first.
  expect Kind.all.all(kind => moved.has((kind, 'B')))
  expect not Kind.all.any(kind => moved.has((kind, 'A')))
}
