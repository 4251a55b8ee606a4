// --long-pins lets a longer pin stand in for a shorter one.

import server/scenarios { CommandResult, read_file, run_command, write_file }
import ./tool { base_and_mast, expected_output, posts, posts_braces, with_tool }

test "--long-pins lets a pin of 3 layers stand in for one of 2" with scenarios {
  frame = """
    {base_and_mast}
    spare 1 beam of 7 holes
    spare 2 pins of 3 layers
    """

  with_tool(() => {
    write_file("frame.txt", frame)
    expect run_command("frame.txt base mast --slope 3/4 --top 1 --long-pins")
      == CommandResult { stdout: expected_output("corner_stand_in") }
  })
}

test "a frame may give a pin's exact length, and nothing stands in without --long-pins"
    with scenarios {
  frame = """
    {base_and_mast}, 2 layers long
    spare 1 beam of 7 holes
    spare 2 pins of 3 layers
    """

  expected = """
    No brace was found between base and mast with your spare parts.
    One would fit if you also had 1 pin of 2 layers.
    Not tried: level or upright braces, and holes between grid points.

    """

  with_tool(() => {
    write_file("frame.txt", frame)
    expect run_command("frame.txt base mast") == CommandResult { exit_code: 1, stdout: expected }
  })
}

test "--long-pins shows a brace with exact pins if it can" with scenarios {
  frame = """
    beam low: 5 holes, hole 1 at (0, 0), toward (1, 0), layer 2
    beam high: 5 holes, hole 1 at (0, 3), toward (1, 3), layer 2
    spare 1 beam of 6 holes
    spare 2 pins of 3 layers
    """

  with_tool(() => {
    write_file("frame.txt", frame)
    expect run_command("frame.txt low high --slope +3/4 --top 1 --long-pins")
      == CommandResult { stdout: expected_output("exact_pins") }
  })
}

test "--long-pins takes the least extra length, and gives A the shorter pin" with scenarios {
  frame = """
    beam low: 5 holes, hole 1 at (0, 0), toward (1, 0), layer 1
    beam high: 5 holes, hole 1 at (0, 3), toward (1, 3), layer 1
    spare 1 beam of 6 holes
    spare 1 pin of 5 layers
    spare 1 pin of 4 layers
    spare 1 pin of 2 layers
    """

  with_tool(() => {
    write_file("frame.txt", frame)
    expect run_command("frame.txt low high --slope +3/4 --top 1 --long-pins")
      == CommandResult { stdout: expected_output("least_extra") }
  })
}

test "--long-pins may use stand-ins in the middle of a splice" with scenarios {
  frame = """
    beam low: 7 holes, hole 1 at (0, 0), toward (1, 0), layer 1
    beam high: 7 holes, hole 1 at (0, 8), toward (1, 8), layer 1
    spare 2 beams of 7 holes
    spare 1 pin of 2 layers
    spare 3 pins of 3 layers
    """

  with_tool(() => {
    write_file("frame.txt", frame)
    expect run_command("frame.txt low high --slope +4/3 --top 1 --straight --long-pins")
      == CommandResult { stdout: expected_output("splice_stand_ins") }
  })
}

test "a stand-in's extra length needs room, and may stick out above the last layer" with scenarios {
  frame = """
    beam low: 2 holes, hole 1 at (0, 0), toward (-1, 0), layer 1
    beam high: 2 holes, hole 1 at (4, 3), toward (5, 3), layer 999
    spare 1 beam of 6 holes
    spare 2 pins of 1000 layers
    """

  // The lid is solid over the pin, or has a hole there.
  lid = "beam lid: 2 holes, hole 1 at ({each("3.5", "4")}, 3), toward (5, 3), layer 1000"
  with_tool(() => {
    expect run_command("- low high --long-pins", input: frame).stdout
      .contains("  pin high 1 to brace1 6, 1000 layers long  # B at (4, 3), layers 999 to 1998\n")
    expect run_command("- low high --long-pins", input: "{frame}\n{lid}").exit_code == 1
  })
}

test "--stiffen --long-pins names and saves the pins that are really used" with scenarios {
  // There's one short pin too few, so the posts' second brace takes a stand-in at A.
  frame = posts.replace("2 pins of 3", "3 pins of 3").replace("3 pins of 2", "1 pin of 2")
  exact = "pin base 11 to brace2 1     # A at (10, 0), layers 1 to 2"
  stand_in = "pin base 11 to brace2 1, 3 layers long  # A at (10, 0), layers 1 to 3"
  plan = expected_output("posts_plan")
    .replace(exact, stand_in)
    .replace("7 holes, 1 pin of 2 layers, 1 pin of 3 layers", "7 holes, 2 pins of 3 layers")
    .replace("2 pins of 2 layers, 2 pins of 3 layers", "1 pin of 2 layers, 3 pins of 3 layers")

  with_tool(() => {
    write_file("frame.txt", frame)
    expect run_command("frame.txt --stiffen --long-pins --save braced.txt")
      == CommandResult { stdout: plan }
    expect run_command("braced.txt --check") == CommandResult { stdout: "The frame is stiff.\n" }
    expect read_file("braced.txt")
      == frame.replace("spare 1", "spare 0").replace("spare 3", "spare 0")
        + posts_braces.replace(exact, stand_in)
  })
}
