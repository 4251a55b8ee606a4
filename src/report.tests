import ./brace { Link, attach }
import ./frame { read_frame }
import ./helpers { asking, beam, corner, slope_of }
import ./search { find_options }

test "every option's lines read back as the very same beams and pins" {
  text = """
    {corner}
    beam brace1: 2 holes, hole 1 at (9, 9), toward (9, 10), layer 1
    spare 2 beams of 7 holes
    spare 1 beam of 12 half-step holes
    spare 4 pins of 2 layers
    spare 1 pin of 3 layers
    """

  frame = read_frame(text)
  options = find_options(frame, asking("45deg"))
  expect Kind.all.all(kind => options.any(option => option.kind == kind))
  for option in options {
    built = read_frame("{text}\n{build_lines(frame, option.brace).join("\n")}").assembly
    expect built.beams == option.brace.assembly.beams
    expect built.pins == option.brace.assembly.pins
  }
}

test "an elbow comes with both its triangles and a warning" {
  frame = read_frame("{corner}\nspare 2 beams of 6 holes\nspare 3 pins of 2 layers")
  options = find_options(frame, asking("45deg", top: 1))
  expect option_text(frame, options[0], 1, slope_of("45deg")).lines().first_items(5) == [
    "Option 1: two beams with an elbow, 5 parts",
    "  Slope: 45.0° falling from end to end, 0.0° off",
    "  Shape: a 3-4-5 triangle, then a 3-4-5 triangle",
    "  Parts: 2 beams of 6 holes, 3 pins of 2 layers",
    "  The elbow at B is a hinge, so this won't stiffen the frame by itself.",
  ]
}

test "the lines are right at the top layer and the edge of the board" {
  frame = read_frame("""
    beam base: 5 holes, hole 1 at (-10000, -9999.5), toward (0, -9999.5), layer 1
    beam mast: 4 holes, hole 1 at (-10000, -9999.5), toward (-10000, 0), layer 999
    spare 1 beam of 6 holes
    spare 1 pin of 2 layers
    spare 1 pin of 1000 layers
    """)

  options = find_options(frame, asking("45deg", top: 1))
  expect build_lines(frame, options[0].brace) == [
    "beam brace1: 6 holes, hole 1 at (-9996, -9999.5), toward (-10000, -9996.5), layer 1000",
    "pin base 5 to brace1 1      # A at (-9996, -9999.5), layers 1 to 1000",
    "pin mast 4 to brace1 6      # B at (-10000, -9996.5), layers 999 to 1000",
  ]
}

test "only a stand-in's line gives its length, and it reads back as the same pin" {
  text = "{corner}\nspare 1 beam of 6 holes\nspare 2 pins of 3 layers"
  frame = read_frame(text, long_pins: true)
  brace = attach(
    frame,
    [beam(6, (8, 0), (0, 6), 3)],
    [
      Link { from: Hole { beam: 0, number: 5 }, to: Hole { beam: 2, number: 1 }, length: 3 },
      Link { from: Hole { beam: 1, number: 4 }, to: Hole { beam: 2, number: 6 }, length: 3 },
    ],
  )

  lines = build_lines(frame, brace)
  expect lines[1..] == [
    "pin base 5 to brace1 1      # A at (4, 0), layers 1 to 3",
    "pin mast 4 to brace1 6, 3 layers long  # B at (0, 3), layers 2 to 4",
  ]
  expect read_frame("{text}\n{lines.join("\n")}").assembly == brace.assembly
}
