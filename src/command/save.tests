// --save writes the braced frame, and replaces only an empty file.

import sim
import server/scenarios { CommandResult, check_concurrent, read_file, run_command, write_file }
import ../helpers { corner }
import ./tool { expected_output, posts, posts_braces, ramp, refusal, stocked, with_tool }

test "--save writes the braced frame, to a new file or an empty one" with scenarios {
  expected = posts
      .replace("spare 1 beam", "spare 0 beam")
      .replace("spare 3 pins of 2", "spare 1 pins of 2")
      .replace("spare 2 pins of 3", "spare 0 pins of 3")
    + posts_braces

  is_there = each(false, true)
  with_tool(() => {
    write_file("frame.txt", posts)
    if is_there { write_file("braced.txt", "") }
    expect run_command("frame.txt --stiffen --save braced.txt")
      == CommandResult { stdout: expected_output("posts_plan") }
    expect read_file("braced.txt") == expected and read_file("frame.txt") == posts
    expect run_command("braced.txt --check").exit_code == 0
    expect run_command("braced.txt base right") == CommandResult {
      exit_code: 1,
      stdout: "No brace was found between base and right with your spare parts.\n"
        + "One would fit if you also had 1 beam of 11 holes, 1 pin of 3 layers.\n"
        + "Not tried: level or upright braces, and holes between grid points.\n",
    }
  })
}

test "--save writes a frame that isn't finished, even with no braces" with scenarios {
  with_tool(() => {
    short = posts.replace("spare 1 beam of 7 holes\n", "")
    expect run_command("- --stiffen --save half", input: short).exit_code == 1
    expect run_command("half --check").stdout
      == "The frame can move in 1 way.\n  Group 1: base, left, brace1\n  Group 2: right\n"

    expect run_command("bare --stiffen --save same").exit_code == 1
    expect read_file("same") == corner
  })
}

test "--save refuses a file with anything in it, and then nothing is written" with scenarios {
  work = each(stocked, "\n", "<svg/>")
  with_tool(() => {
    write_file("work", work)
    expect run_command("corner --stiffen --save work --svg out.svg")
      == refusal("--save won't replace work, which isn't empty")
    expect read_file("work") == work and read_file("out.svg") is none

    for (source, input) in [("corner", ""), ("-", stocked)] {
      expect run_command("{source} --stiffen --save corner", input: input)
        == refusal("--save won't replace corner, which isn't empty")
    }

    expect read_file("corner") == stocked
  })
}

test "--save refuses the drawing's file, however it's spelled" with scenarios {
  (frame, svg, is_there) = (each(stocked, corner, ramp), each("out", "./out"), each(false, true))
  with_tool(() => {
    write_file("frame.txt", frame)
    if is_there { write_file("out", "") }
    expect run_command("frame.txt --stiffen --save out --svg {svg}")
      == refusal("--save and --svg can't both write out")
    expect read_file("out")?.size == if is_there { 0 } else { none }
  })
}

test "--save needs --stiffen, and a run that fails saves nothing" with scenarios {
  with_tool(() => {
    for job in ["", "base mast", "--check"] {
      expect run_command("corner --save out {job}") == refusal("--save needs --stiffen")
    }

    expect run_command("corner --stiffen --save out --svg bare").exit_code == 2
    expect run_command("corner --stiffen --save out --svg none/out.svg").exit_code == 3
    expect read_file("out") is none
    expect run_command("corner --stiffen --save none/out")
      == CommandResult { exit_code: 3, stderr: "braces: none/out: no such file or folder\n" }
  })
}

test "of two runs that save to one file at once, one is refused" with scenarios {
  is_there = each(false, true)
  with_tool(() => {
    if is_there { write_file("out", "") }
    check_concurrent("corner --stiffen --save out", "bare --stiffen --save out")
  })
}

test "work that's put in the file during a run is kept" with scenarios {
  with_tool(() => {
    operation = each(1..=40)
    (outcome, written) = sim.pause_at_file_operation(
      operation,
      1m,
      () => run_command("corner --stiffen --save out"),
      _ => write_file("out", "my work"),
    )

    if operation == 40 { expect written is none }  // So no operation was left out.
    if written is none {
      expect outcome.exit_code == 0
    } else {
      expect read_file("out") == "my work"
    }
  })
}
