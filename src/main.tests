// How the command refuses bad input. The tests of each job and option are in command/.

import server/scenarios { run_command, write_file }
import ./command/tool { base_and_mast, refusal, with_tool }

test "without --check or --stiffen, two beams have to be named" with scenarios {
  with_tool(() => {
    for arguments in ["corner", "corner base"] {
      expect run_command(arguments)
        == refusal("name two beams to join, or use --check or --stiffen")
    }
  })
}

test "exits with 2 for bad input" with scenarios {
  with_tool(() => {
    expect run_command("none a b") == refusal("none: no such file or folder")
    expect run_command("binary a b") == refusal("binary: it isn't UTF-8 text")
    expect run_command("bad a b")
      == refusal("bad: line 2: expected a line like \"pin base 1 to mast 1\"")
    expect run_command("corner base boom") == refusal("the frame has no beam named boom")
    expect run_command("corner base base") == refusal("name two different beams to join")
    expect run_command("corner base mast -s 45")
      == refusal("--slope has to be like 3/4, or an angle from 0deg to 90deg")
    expect run_command("corner base mast --top 0").exit_code == 2
  })
}

test "a pin that's too short for its holes is refused" with scenarios {
  frame = """
    {base_and_mast.replace("layer 2", "layer 3")}, 2 layers long
    spare 1 beam of 7 holes
    spare 2 pins of 3 layers
    """

  with_tool(() => {
    write_file("frame.txt", frame)
    expect run_command("frame.txt base mast --long-pins")
      == refusal("frame.txt: line 3: this pin is too short, since those two holes need 3 layers")
  })
}

test "a frame whose beams overlap is refused, with the line that's at fault" with scenarios {
  frame = """
    # The rail is only half a step from the base.
    beam base: 9 holes, hole 1 at (0, 0), toward (8, 0), layer 1

    beam rail: 5 holes, hole 1 at (2, 0.5), toward (6, 0.5), layer 1
    """

  with_tool(() => {
    expect run_command("- --check", input: frame)
      == refusal("-: line 4: this beam overlaps base on the same layer")
  })
}
