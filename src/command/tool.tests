// The tests in this folder run the real main on a simulated machine. This is what they share.

import server/scenarios { CommandResult }
import ../helpers { corner }
import ../main

pub const stocked = """
  {corner}
  spare 2 beams of 7 holes
  spare 4 pins of 2 layers
  spare 1 pin of 3 layers
  """

// It has no spares. Its last line is the pin's, so a length can follow.
pub const base_and_mast = """
  beam base: 11 holes, hole 1 at (0, 0), toward (10, 0), layer 1
  beam mast: 9 holes, hole 1 at (0, 0), toward (0, 8), layer 2
  pin base 1 to mast 1
  """

pub const ramp = """
  beam base: 7 holes, hole 1 at (0, 0), toward (1, 0), layer 1
  beam ramp: 6 holes, hole 1 at (0, 0), toward (3, 4), layer 2
  pin base 1 to ramp 1
  spare 2 beams of 4 holes
  spare 1 beam of 5 holes
  spare 4 pins of 2 layers
  """

pub const posts = """
  # Two posts that swing on a base.
  beam base: 15 holes, hole 1 at (0, 0), toward (14, 0), layer 2
  beam left: 9 holes, hole 1 at (0, 0), toward (0, 8), layer 3
  beam right: 9 holes, hole 1 at (14, 0), toward (14, 8), layer 3
  pin base 1 to left 1
  pin base 15 to right 1

  spare 1 beam of 11 holes  # the red one
  spare 1 beam of 7 holes
  spare 3 pins of 2 layers
  spare 2 pins of 3 layers

  """

// The lines that --save adds to the posts.
pub const posts_braces = """
  beam brace1: 11 holes, hole 1 at (6, 0), toward (0, 8), layer 1
  pin base 7 to brace1 1      # A at (6, 0), layers 1 to 2
  pin left 9 to brace1 11     # B at (0, 8), layers 1 to 3
  beam brace2: 7 holes, hole 1 at (10, 0), toward (14, 3), layer 1
  pin base 11 to brace2 1     # A at (10, 0), layers 1 to 2
  pin right 4 to brace2 6     # B at (14, 3), layers 1 to 3

  """

// The first line of every drawing.
pub const drawn_by = "<!-- Drawn by braces, which may replace this file. -->"

// Runs the scene on a machine that has the program and these files.
pub fn with_tool(scene: fn()) {
  files: [(Str, [u8])] = [
    ("corner", stocked),
    ("bare", corner),
    ("bad", "\npin a"),
    ("binary", [0xff]),
  ]
  scenarios.run(main.main, autostart: false, files: files, scene)
}

pub fn refusal(message: Str) -> CommandResult {
  CommandResult { exit_code: 2, stderr: "braces: {message}\n" }
}

const expected_files = embed "expected/"

// The text of expected/NAME.txt.
pub fn expected_output(name: Str) -> Str {
  expected_files.first_where(file => file.0 == "{name}.txt")?.1.utf8()
    else panic("there's no expected output named {name}")
}
