// The tests in this folder run the real main on a simulated machine. This is what they share.

import server/scenarios { CommandResult }
import ../helpers { corner }
import ../main

pub const stocked = """
  {corner}
  spare 2 beams of 7 holes
  spare 4 pins of 2 layers
  spare 1 pin of 3 layers
  """

pub const posts = """
  # Two posts that swing on a base.
  beam base: 15 holes, hole 1 at (0, 0), toward (14, 0), layer 2
  beam left: 9 holes, hole 1 at (0, 0), toward (0, 8), layer 3
  beam right: 9 holes, hole 1 at (14, 0), toward (14, 8), layer 3
  pin base 1 to left 1
  pin base 15 to right 1

  spare 1 beam of 11 holes  # the red one
  spare 1 beam of 7 holes
  spare 3 pins of 2 layers
  spare 2 pins of 3 layers

  """

// The first line of every drawing.
pub const drawn_by = "<!-- Drawn by braces, which may replace this file. -->"

// Runs the scene on a machine that has the program and these files.
pub fn with_tool(scene: fn()) {
  files: [(Str, [u8])] = [
    ("corner", stocked),
    ("bare", corner),
    ("bad", "\npin a"),
    ("binary", [0xff]),
  ]
  scenarios.run(main.main, autostart: false, files: files, scene)
}

pub fn refusal(message: Str) -> CommandResult {
  CommandResult { exit_code: 2, stderr: "braces: {message}\n" }
}

const expected_files = embed "expected/"

// The text of expected/NAME.txt.
pub fn expected_output(name: Str) -> Str {
  expected_files.first_where(file => file.0 == "{name}.txt")?.1.utf8()
    else panic("there's no expected output named {name}")
}
