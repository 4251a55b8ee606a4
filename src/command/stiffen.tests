// --stiffen plans braces for the whole frame.

import server/scenarios { CommandResult, run_command }
import ../samples { linkage }
import ./tool { base_and_mast, expected_output, posts, refusal, with_tool }

test "--stiffen prints each brace on the frame with the earlier ones" with scenarios {
  with_tool(() => {
    expect run_command("- --stiffen", input: posts)
      == CommandResult { stdout: expected_output("posts_plan") }
  })
}

test "--stiffen adds nothing to a stiff frame" with scenarios {
  frame = """
    # The pin at (0, 0) passes through the mast's first hole.
    beam base: 5 holes, hole 1 at (0, 0), toward (4, 0), layer 1
    beam mast: 4 holes, hole 1 at (0, 0), toward (0, 3), layer 2
    beam cover: 5 holes, hole 1 at (0, 0), toward (4, 0), layer 3
    beam strut: 6 holes, hole 1 at (4, 0), toward (0, 3), layer 4
    pin base 1 to cover 1
    pin base 3 to cover 3
    pin cover 5 to strut 1
    pin mast 4 to strut 6
    spare 2 beams of 6 holes
    spare 4 pins of 2 layers
    """

  expected = """
    The frame is stiff.

    """

  with_tool(() => {
    expect run_command("- --stiffen", input: frame) == CommandResult { stdout: expected }
  })
}

test "--stiffen uses a splice, and never an elbow" with scenarios {
  frame = """
    {base_and_mast}
    spare 2 beams of 7 holes
    spare 6 pins of 2 layers
    """

  with_tool(() => {
    expect run_command("- --stiffen", input: frame)
      == CommandResult { stdout: expected_output("splice_plan") }
  })
}

test "--stiffen says what still moves when the parts run out" with scenarios {
  frame = """
    beam low: 9 holes, hole 1 at (0, 0), toward (8, 0), layer 2
    beam high: 9 holes, hole 1 at (6, 8), toward (14, 8), layer 2
    beam left: 11 holes, hole 1 at (0, 0), toward (6, 8), layer 3
    beam right: 11 holes, hole 1 at (8, 0), toward (14, 8), layer 3
    beam flag: 5 holes, hole 1 at (10, 8), toward (10, 12), layer 3
    pin low 1 to left 1
    pin low 9 to right 1
    pin high 1 to left 11
    pin high 9 to right 11
    pin high 5 to flag 1
    spare 1 beam of 11 holes
    spare 4 pins of 2 layers
    spare 2 pins of 3 layers
    """

  with_tool(() => {
    expect run_command("- --stiffen --slope +4/3", input: frame)
      == CommandResult { exit_code: 1, stdout: expected_output("flag_plan") }
  })
}

test "--stiffen says just once what moves, if no brace is found" with scenarios {
  with_tool(() => {
    expect run_command("bare --stiffen") == CommandResult {
      exit_code: 1,
      stdout: run_command("bare --check").stdout
        + "No brace that would stiffen it was found with the parts that are left.\n"
        + "Not tried: level or upright braces, and holes between grid points.\n",
    }
  })
}

test "--stiffen says that it didn't try an upright brace" with scenarios {
  frame = """
    beam base: 5 holes, hole 1 at (0, 0), toward (4, 0), layer 1
    beam arm: 6 holes, hole 1 at (0, 0), toward (4, 3), layer 2
    pin base 1 to arm 1
    spare 1 beam of 4 holes
    spare 4 pins of 2 layers
    spare 4 pins of 3 layers
    """

  expected = """
    The frame can move in 1 way.
      Group 1: base
      Group 2: arm
    No brace that would stiffen it was found with the parts that are left.
    Not tried: level or upright braces, and holes between grid points.

    """

  with_tool(() => {
    expect run_command("- --stiffen", input: frame)
      == CommandResult { exit_code: 1, stdout: expected }
  })
}

test "a plan that stops short says how to get further" with scenarios {
  frame = """
    beam base: 7 holes, hole 1 at (0, 0), toward (1, 0), layer 1
    beam top: 5 holes, hole 1 at (6, 4), toward (6, 5), layer 2
    spare 4 beams of 11 holes
    spare 6 pins of 2 layers
    spare 6 pins of 3 layers
    """

  with_tool(() => {
    expect run_command("- --stiffen --save half", input: frame)
      == CommandResult { exit_code: 1, stdout: expected_output("plan_stops_short") }
    expect run_command("half --stiffen").exit_code == 0
  })
}

test "an unfinished plan says what it didn't try, and offers another run whenever one would help"
    with scenarios {
  set_time_limit(120s)
  with_tool(() => {
    var helped = 0
    for seed in 0..300 {
      text = linkage(seed)
      outcome = run_command("- --stiffen --save {seed}.txt", input: text)
      is_offered = outcome.stdout.ends_with("may get further.\n")
      expect outcome.stdout.contains("\nNot tried: ") == (outcome.exit_code == 1)
      expect is_offered == (outcome.exit_code == 1 and outcome.stdout.contains("\nBrace 1: "))

      braces = outcome.stdout.count("\nBrace ")
      if run_command("{seed}.txt --stiffen").stdout.contains("\nBrace ")
          or run_command("- --stiffen -s +10deg", input: text).stdout.count("\nBrace ") > braces {
        expect is_offered
        helped += 1
      }
    }

    expect helped > 0
  })
}

test "--stiffen refuses what's only for two members, and a frame with no beams" with scenarios {
  with_tool(() => {
    for extra in ["base", "base mast", "--top 5", "--straight", "--every-place"] {
      expect run_command("corner --stiffen {extra}")
        == refusal("--stiffen takes no beams' names, --top, --straight or --every-place")
    }

    expect run_command("- --stiffen", input: "") == refusal("-: the frame has no beams")
    expect run_command("corner --stiffen -s 45")
      == refusal("--slope has to be like 3/4, or an angle from 0deg to 90deg")
  })
}
