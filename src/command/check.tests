// --check says what can still move.

import server/scenarios { CommandResult, run_command, write_file }
import ../helpers { corner }
import ./tool { refusal, with_tool }

test "--check counts the ways to move, and lists the groups" with scenarios {
  frame = """
    beam low: 9 holes, hole 1 at (0, 0), toward (8, 0), layer 1
    beam high: 9 holes, hole 1 at (0, 4), toward (8, 4), layer 1
    beam left: 5 holes, hole 1 at (0, 0), toward (0, 4), layer 2
    beam middle: 5 holes, hole 1 at (4, 0), toward (4, 4), layer 2
    beam right: 5 holes, hole 1 at (8, 0), toward (8, 4), layer 2
    beam loose: 3 holes, hole 1 at (0, 7), toward (2, 7), layer 1
    beam tail: 5 holes, hole 1 at (1, 0), toward (5, 0), layer 3
    pin low 1 to left 1
    pin low 5 to middle 1
    pin low 9 to right 1
    pin high 1 to left 5
    pin high 5 to middle 5
    pin high 9 to right 5
    pin low 2 to tail 1
    pin low 3 to tail 2
    """

  expected = """
    The frame can move in 4 ways.
      Group 1: low, tail
      Group 2: high
      Group 3: left
      Group 4: middle
      Group 5: right
      Group 6: loose

    """

  with_tool(() => {
    write_file("frame.txt", frame)
    expect run_command("frame.txt --check") == CommandResult { exit_code: 1, stdout: expected }
  })
}

test "--check finds that three hinges in a slanted line give" with scenarios {
  frame = """
    beam base: 11 holes, hole 1 at (0, 0), toward (3, 4), layer 1
    beam near: 4 holes, hole 1 at (0, 0), toward (3, 4), layer 2
    beam far: 8 holes, hole 1 at (6, 8), toward (3, 4), layer 3
    pin base 1 to near 1
    pin near 4 to far 8
    pin base 11 to far 1
    """

  expected = """
    The frame can move in 1 way.
      Group 1: base
      Group 2: near
      Group 3: far

    """

  with_tool(() => {
    write_file("frame.txt", frame)
    expect run_command("frame.txt --check") == CommandResult { exit_code: 1, stdout: expected }
  })
}

test "--check takes a pin's extra length as a hinge" with scenarios {
  frame = """
    beam flag: 3 holes, hole 1 at (0, 0), toward (3, 4), layer 3
    beam base: 9 holes, hole 1 at (0, 0), toward (8, 0), layer 1
    beam mast: 9 holes, hole 1 at (0, 0), toward (0, 8), layer 2
    pin base 1 to mast 1, 3 layers long
    """

  expected = """
    The frame can move in 2 ways.
      Group 1: flag
      Group 2: base
      Group 3: mast

    """

  with_tool(() => {
    expect run_command("- --check", input: frame)
      == CommandResult { exit_code: 1, stdout: expected }
  })
}

test "--check exits with 0 for a stiff frame" with scenarios {
  tie = "beam tie: 6 holes, hole 1 at (4, 0), toward (0, 3), layer 3"
  with_tool(() => {
    for frame in [tie, "{corner}\n{tie}\npin base 5 to tie 1\npin mast 4 to tie 6"] {
      expect run_command("- --check", input: frame)
        == CommandResult { stdout: "The frame is stiff.\n" }
    }
  })
}

test "--check takes a frame with beams, and nothing else" with scenarios {
  with_tool(() => {
    for extra in [
      "base", "base mast", "-s 45deg", "-n 5", "--straight", "--every-place", "--svg a",
      "--stiffen", "--long-pins",
    ] {
      expect run_command("corner --check {extra}") == refusal("--check takes only a frame")
    }

    expect run_command("- --check", input: "spare 2 pins of 2 layers")
      == refusal("-: the frame has no beams")
    expect run_command("bad --check").exit_code == 2
  })
}
