// These tests run the real main on a simulated machine.
import sim
import server/scenarios { CommandResult, check_concurrent, read_file, run_command, write_file }
import ./brace { Brace }
import ./command/tool { expected_output, refusal, stocked, with_tool }
import ./helpers { corner }
import ./printout { build_each }
import ./samples { Layout, Sample, linkage, short_of_pins }
import ./search_model { unrestricted_singles }

fn titles(arguments: Str) -> List<Text> {
  run_command(arguments).stdout
    .lines()
    .filter_map(line => line.strip_prefix("Option ").map(rest => "{rest}"))
}

test "prints the best option, from a file or from standard input" with scenarios {
  with_tool(() => {
    expect run_command("corner base mast --slope 3/4 --top 1")
      == CommandResult { stdout: expected_output("corner") }
    expect run_command("- base mast -s 3/4 -n 1", input: stocked)
      == CommandResult { stdout: expected_output("corner") }
  })
}

test "the options choose what's listed" with scenarios {
  with_tool(() => {
    expect titles("corner base mast").size == 5
    expect titles("corner base mast")[2] == "3: two beams with an elbow, 5 parts"
    expect titles("corner base mast --straight")[2] == "3: two beams spliced in a line, 6 parts"
    expect run_command("corner mast base --slope -3/4").stdout.contains("slope of 36.9° falling")
  })
}

test "--every-place shows a brace at each hole that it can slide to" with scenarios {
  rails = """
    beam low: 6 holes, hole 1 at (0, 0), toward (1, 0), layer 1
    beam high: 6 holes, hole 1 at (0, 4), toward (1, 4), layer 1
    spare 1 beam of 6 holes
    spare 2 pins of 2 layers
    """

  with_tool(() => {
    expect run_command("- low high -n 9", input: rails).stdout.count("Option ") == 2
    expect run_command("- low high -n 9 --every-place", input: rails).stdout.count("Option ") == 6
  })
}

test "what's printed builds the options that were asked for, and describes them truly"
    with scenarios {
  set_time_limit(120s)
  (every_place, straight) = (each(false, true), each(false, true))
  flags =
    "{if every_place { " --every-place" } else { "" }}{if straight { " --straight" } else { "" }}"
  with_tool(() => {
    for layout in Layout.all {
      for seed in 0..300 {
        sample = Sample(layout, seed)
        members = "{sample.frame.names[sample.start]} {sample.frame.names[sample.end]}"
        outcome = run_command("- {members} -s 30deg -n 1000{flags}", input: sample.text)
        request = Request { ..sample.request("30deg"), every_place, straight }
        wanted = find_options(sample.frame, request).map(option => option.brace.assembly)
        expect outcome.exit_code == if wanted.is_empty() { 1 } else { 0 }
        expect build_each(sample, outcome.stdout, 30.0) == wanted
      }
    }
  })
}

test "exits with 1 if nothing fits, and says what would help" with scenarios {
  with_tool(() => {
    expect run_command("bare base mast") == CommandResult {
      exit_code: 1,
      stdout: "No brace was found between base and mast with your spare parts.\n"
        + "One would fit if you also had 1 beam of 11 holes, 1 pin of 3 layers, 1 pin of 2 layers.\n"
        + "Not tried: level or upright braces, and holes between grid points.\n",
    }
  })
}

test "exits with 2 for bad input" with scenarios {
  with_tool(() => {
    expect run_command("none a b") == refusal("none: no such file or folder")
    expect run_command("binary a b") == refusal("binary: it isn't UTF-8 text")
    expect run_command("bad a b")
      == refusal("bad: line 2: expected a line like \"pin base 1 to mast 1\"")
    expect run_command("corner base boom") == refusal("the frame has no beam named boom")
    expect run_command("corner base base") == refusal("name two different beams to join")
    expect run_command("corner base mast -s 45")
      == refusal("--slope has to be like 3/4, or an angle from 0deg to 90deg")
    expect run_command("corner base mast --top 0").exit_code == 2
  })
}

test "--svg saves a sheet as well, but never over the frame" with scenarios {
  with_tool(() => {
    expect run_command("corner base mast --svg out.svg") == run_command("corner base mast")
    expect read_file("out.svg") is some(svg)
      and svg.starts_with("{drawn_by}\n<svg")
      and svg.count("Option ") == 5

    expect run_command("bare base mast --svg empty.svg").exit_code == 1
    expect read_file("empty.svg") is none

    expect run_command("corner base mast --svg ./corner")
      == refusal("--svg won't replace ./corner, which isn't a drawing")
    expect read_file("corner") == stocked
    expect run_command("corner base mast --svg none/out.svg").exit_code == 3
  })
}

test "--svg doesn't replace a frame that came on standard input" with scenarios {
  with_tool(() => {
    expect run_command("- base mast --svg corner", input: stocked).exit_code == 2
    expect read_file("corner") == stocked
  })
}

test "no file that holds any of the frame is lost, however the frame is passed" with scenarios {
  opening = each("", "\n", "  ", "\u{feff}", "# <svg> goes here\n")
  lines = (opening + stocked).lines().map(line => "{line}\n")
  whole = lines.join("")
  with_tool(() => {
    write_file("whole", whole)
    for (source, input) in [("whole", ""), ("./whole", ""), ("-", whole[..])] {
      expect run_command("{source} base mast --svg whole", input: input).exit_code == 2
      expect read_file("whole") == whole
    }

    // A pipe may have joined several files.
    for start in 0..lines.size {
      for end in start + 1..=lines.size {
        piece = lines[start..end].join("")
        write_file("piece", piece)
        expect run_command("- base mast --svg piece", input: whole).exit_code == 2
        expect read_file("piece") == piece
      }
    }
  })
}

test "--svg refuses a logo or a web page" with scenarios {
  logo = """
    <svg xmlns='http://www.w3.org/2000/svg' width='920' height='620'>
    <circle cx='50' cy='50' r='40'/>
    </svg>

    """

  work = each(logo[..], "<!doctype html>\n<title>My robot</title>\n")
  with_tool(() => {
    write_file("logo.svg", work)
    expect run_command("corner base mast --top 1 --svg logo.svg")
      == refusal("--svg won't replace logo.svg, which isn't a drawing")
    expect read_file("logo.svg") == work
  })
}

const drawn_by = "<!-- Drawn by braces, which may replace this file. -->"

test "--svg replaces a file only if it's empty or its first line is just a drawing's"
    with scenarios {
  command = each("corner base mast --top 1", "corner --stiffen")
  with_tool(() => {
    expect run_command("{command} --svg new.svg").exit_code == 0
    drawing = read_file("new.svg") else panic("it wasn't drawn")

    // The line is cut short, added to or changed at each of its bytes.
    for at in 0..=drawn_by.size + 1 {
      (before, after) = ("{drawn_by}\n<svg/>"[..at], "{drawn_by}\n<svg/>"[at..])
      var works: List<Text> = [before]
      for slip in ["", "x", " ", "\n", "\r", "\r\n", "\u{feff}"] {
        works.extend([before + slip, before + slip + after, before + slip + after[1..]])
      }

      for work in Set.of(works) {
        write_file("work", work)
        may_go = work.is_empty() or work.replace("\r\n", "\n").cut('\n').0 == drawn_by
        expect (work, run_command("{command} --svg work").exit_code)
          == (work, if may_go { 0 } else { 2 })
        expect read_file("work") == if may_go { drawing } else { work }
      }
    }

    expect drawing.starts_with("{drawn_by}\n<svg ")
  })
}

test "--svg replaces an empty file or an earlier drawing" with scenarios {
  earlier = each("", "{drawn_by}\n<svg xmlns='http://www.w3.org/2000/svg'/>\n")
  with_tool(() => {
    write_file("out.svg", earlier)
    for top in [3, 1] {
      expect run_command("- base mast -n {top} --svg out.svg", input: stocked).exit_code == 0
      expect read_file("out.svg")?.count("Option ") == top
    }
  })
}

test "--check counts the ways to move, and lists the groups" with scenarios {
  frame = """
    beam low: 9 holes, hole 1 at (0, 0), toward (8, 0), layer 1
    beam high: 9 holes, hole 1 at (0, 4), toward (8, 4), layer 1
    beam left: 5 holes, hole 1 at (0, 0), toward (0, 4), layer 2
    beam middle: 5 holes, hole 1 at (4, 0), toward (4, 4), layer 2
    beam right: 5 holes, hole 1 at (8, 0), toward (8, 4), layer 2
    beam loose: 3 holes, hole 1 at (0, 7), toward (2, 7), layer 1
    beam tail: 5 holes, hole 1 at (1, 0), toward (5, 0), layer 3
    pin low 1 to left 1
    pin low 5 to middle 1
    pin low 9 to right 1
    pin high 1 to left 5
    pin high 5 to middle 5
    pin high 9 to right 5
    pin low 2 to tail 1
    pin low 3 to tail 2
    """

  expected = """
    The frame can move in 4 ways.
      Group 1: low, tail
      Group 2: high
      Group 3: left
      Group 4: middle
      Group 5: right
      Group 6: loose

    """

  with_tool(() => {
    write_file("frame.txt", frame)
    expect run_command("frame.txt --check") == CommandResult { exit_code: 1, stdout: expected }
  })
}

test "--check finds that three hinges in a slanted line give" with scenarios {
  frame = """
    beam base: 11 holes, hole 1 at (0, 0), toward (3, 4), layer 1
    beam near: 4 holes, hole 1 at (0, 0), toward (3, 4), layer 2
    beam far: 8 holes, hole 1 at (6, 8), toward (3, 4), layer 3
    pin base 1 to near 1
    pin near 4 to far 8
    pin base 11 to far 1
    """

  expected = """
    The frame can move in 1 way.
      Group 1: base
      Group 2: near
      Group 3: far

    """

  with_tool(() => {
    write_file("frame.txt", frame)
    expect run_command("frame.txt --check") == CommandResult { exit_code: 1, stdout: expected }
  })
}

test "--check exits with 0 for a stiff frame" with scenarios {
  tie = "beam tie: 6 holes, hole 1 at (4, 0), toward (0, 3), layer 3"
  with_tool(() => {
    for frame in [tie, "{corner}\n{tie}\npin base 5 to tie 1\npin mast 4 to tie 6"] {
      expect run_command("- --check", input: frame)
        == CommandResult { stdout: "The frame is stiff.\n" }
    }
  })
}

test "--check takes a frame with beams, and nothing else" with scenarios {
  with_tool(() => {
    for extra in [
      "base", "base mast", "-s 45deg", "-n 5", "--straight", "--every-place", "--svg a",
      "--stiffen", "--long-pins",
    ] {
      expect run_command("corner --check {extra}") == refusal("--check takes only a frame")
    }

    expect run_command("- --check", input: "spare 2 pins of 2 layers")
      == refusal("-: the frame has no beams")
    expect run_command("bad --check").exit_code == 2
  })
}

test "without --check or --stiffen, two beams have to be named" with scenarios {
  with_tool(() => {
    for arguments in ["corner", "corner base"] {
      expect run_command(arguments)
        == refusal("name two beams to join, or use --check or --stiffen")
    }
  })
}

const posts = """
  # Two posts that swing on a base.
  beam base: 15 holes, hole 1 at (0, 0), toward (14, 0), layer 2
  beam left: 9 holes, hole 1 at (0, 0), toward (0, 8), layer 3
  beam right: 9 holes, hole 1 at (14, 0), toward (14, 8), layer 3
  pin base 1 to left 1
  pin base 15 to right 1

  spare 1 beam of 11 holes  # the red one
  spare 1 beam of 7 holes
  spare 3 pins of 2 layers
  spare 2 pins of 3 layers

  """

test "--stiffen prints each brace on the frame with the earlier ones" with scenarios {
  with_tool(() => {
    expect run_command("- --stiffen", input: posts)
      == CommandResult { stdout: expected_output("posts_plan") }
  })
}

test "--stiffen adds nothing to a stiff frame" with scenarios {
  frame = """
    # The pin at (0, 0) passes through the mast's first hole.
    beam base: 5 holes, hole 1 at (0, 0), toward (4, 0), layer 1
    beam mast: 4 holes, hole 1 at (0, 0), toward (0, 3), layer 2
    beam cover: 5 holes, hole 1 at (0, 0), toward (4, 0), layer 3
    beam strut: 6 holes, hole 1 at (4, 0), toward (0, 3), layer 4
    pin base 1 to cover 1
    pin base 3 to cover 3
    pin cover 5 to strut 1
    pin mast 4 to strut 6
    spare 2 beams of 6 holes
    spare 4 pins of 2 layers
    """

  expected = """
    The frame is stiff.

    """

  with_tool(() => {
    expect run_command("- --stiffen", input: frame) == CommandResult { stdout: expected }
  })
}

test "--stiffen says what still moves when the parts run out" with scenarios {
  frame = """
    beam low: 9 holes, hole 1 at (0, 0), toward (8, 0), layer 2
    beam high: 9 holes, hole 1 at (6, 8), toward (14, 8), layer 2
    beam left: 11 holes, hole 1 at (0, 0), toward (6, 8), layer 3
    beam right: 11 holes, hole 1 at (8, 0), toward (14, 8), layer 3
    beam flag: 5 holes, hole 1 at (10, 8), toward (10, 12), layer 3
    pin low 1 to left 1
    pin low 9 to right 1
    pin high 1 to left 11
    pin high 9 to right 11
    pin high 5 to flag 1
    spare 1 beam of 11 holes
    spare 4 pins of 2 layers
    spare 2 pins of 3 layers
    """

  with_tool(() => {
    expect run_command("- --stiffen --slope +4/3", input: frame)
      == CommandResult { exit_code: 1, stdout: expected_output("flag_plan") }
  })
}

test "--stiffen uses a splice, and never an elbow" with scenarios {
  frame = """
    beam base: 11 holes, hole 1 at (0, 0), toward (10, 0), layer 1
    beam mast: 9 holes, hole 1 at (0, 0), toward (0, 8), layer 2
    pin base 1 to mast 1
    spare 2 beams of 7 holes
    spare 6 pins of 2 layers
    """

  with_tool(() => {
    expect run_command("- --stiffen", input: frame)
      == CommandResult { stdout: expected_output("splice_plan") }
  })
}

test "--stiffen says just once what moves, if no brace fits" with scenarios {
  with_tool(() => {
    expect run_command("bare --stiffen") == CommandResult {
      exit_code: 1,
      stdout: run_command("bare --check").stdout
        + "No brace that would stiffen it was found with the parts that are left.\n"
        + "Not tried: level or upright braces, and holes between grid points.\n",
    }
  })
}

test "--stiffen refuses what's only for two members, and a frame with no beams" with scenarios {
  with_tool(() => {
    for extra in ["base", "base mast", "--top 5", "--straight", "--every-place"] {
      expect run_command("corner --stiffen {extra}")
        == refusal("--stiffen takes no beams' names, --top, --straight or --every-place")
    }

    expect run_command("- --stiffen", input: "") == refusal("-: the frame has no beams")
    expect run_command("corner --stiffen -s 45")
      == refusal("--slope has to be like 3/4, or an angle from 0deg to 90deg")
  })
}

test "--stiffen --svg draws the plan's braces, if there are any" with scenarios {
  with_tool(() => {
    expect run_command("- --stiffen --svg plan.svg", input: posts)
      == CommandResult { stdout: expected_output("posts_plan") }
    svg = read_file("plan.svg") else panic("it wasn't drawn")
    (first, some(second)) = svg.cut_text(">Brace 2: base to right, one beam, 3 parts<")
      else panic("the second brace has no title")
    expect first.contains(">Brace 1: base to left, one beam, 3 parts<")
    expect first.contains(">left, on layer 3<") and first.contains(">brace1, on layer 1<")
    expect second.contains(">right, on layer 3<") and second.contains(">brace2, on layer 1<")

    // The second picture has the first brace in it too, and each beam is two lines.
    expect first.count("<line ") == 2 * 4 and second.count("<line ") == 2 * 5

    expect run_command("bare --stiffen --svg plan.svg").exit_code == 1
    expect read_file("plan.svg") == svg
    expect run_command("corner --stiffen --svg corner")
      == refusal("--svg won't replace corner, which isn't a drawing")
    expect run_command("corner --stiffen --svg none/plan.svg").exit_code == 3
  })
}

test "--save writes the braced frame, to a new file or an empty one" with scenarios {
  expected = posts
      .replace("spare 1 beam", "spare 0 beam")
      .replace("spare 3 pins of 2", "spare 1 pins of 2")
      .replace("spare 2 pins of 3", "spare 0 pins of 3")
    + """
      beam brace1: 11 holes, hole 1 at (6, 0), toward (0, 8), layer 1
      pin base 7 to brace1 1      # A at (6, 0), layers 1 to 2
      pin left 9 to brace1 11     # B at (0, 8), layers 1 to 3
      beam brace2: 7 holes, hole 1 at (10, 0), toward (14, 3), layer 1
      pin base 11 to brace2 1     # A at (10, 0), layers 1 to 2
      pin right 4 to brace2 6     # B at (14, 3), layers 1 to 3

      """

  is_there = each(false, true)
  with_tool(() => {
    write_file("frame.txt", posts)
    if is_there { write_file("braced.txt", "") }
    expect run_command("frame.txt --stiffen --save braced.txt")
      == CommandResult { stdout: expected_output("posts_plan") }
    expect read_file("braced.txt") == expected and read_file("frame.txt") == posts
    expect run_command("braced.txt --check").exit_code == 0
    expect run_command("braced.txt base right") == CommandResult {
      exit_code: 1,
      stdout: "No brace was found between base and right with your spare parts.\n"
        + "One would fit if you also had 1 beam of 11 holes, 1 pin of 3 layers.\n"
        + "Not tried: level or upright braces, and holes between grid points.\n",
    }
  })
}

test "--save writes a frame that isn't finished, even with no braces" with scenarios {
  with_tool(() => {
    short = posts.replace("spare 1 beam of 7 holes\n", "")
    expect run_command("- --stiffen --save half", input: short).exit_code == 1
    expect run_command("half --check").stdout
      == "The frame can move in 1 way.\n  Group 1: base, left, brace1\n  Group 2: right\n"

    expect run_command("bare --stiffen --save same").exit_code == 1
    expect read_file("same") == corner
  })
}

test "--save refuses a file with anything in it, and then nothing is written" with scenarios {
  work = each(stocked, "\n", "<svg/>")
  with_tool(() => {
    write_file("work", work)
    expect run_command("corner --stiffen --save work --svg out.svg")
      == refusal("--save won't replace work, which isn't empty")
    expect read_file("work") == work and read_file("out.svg") is none

    for (source, input) in [("corner", ""), ("-", stocked)] {
      expect run_command("{source} --stiffen --save corner", input: input)
        == refusal("--save won't replace corner, which isn't empty")
    }

    expect read_file("corner") == stocked
  })
}

test "--save refuses the drawing's file, however it's spelled" with scenarios {
  (frame, svg, is_there) = (each("corner", "bare"), each("out", "./out"), each(false, true))
  with_tool(() => {
    if is_there { write_file("out", "") }
    expect run_command("{frame} --stiffen --save out --svg {svg}")
      == refusal("--save and --svg can't both write out")
    expect read_file("out")?.size == if is_there { 0 } else { none }
  })
}

test "--save needs --stiffen, and a run that fails saves nothing" with scenarios {
  with_tool(() => {
    for job in ["", "base mast", "--check"] {
      expect run_command("corner --save out {job}") == refusal("--save needs --stiffen")
    }

    expect run_command("corner --stiffen --save out --svg bare").exit_code == 2
    expect run_command("corner --stiffen --save out --svg none/out.svg").exit_code == 3
    expect read_file("out") is none
    expect run_command("corner --stiffen --save none/out")
      == CommandResult { exit_code: 3, stderr: "braces: none/out: no such file or folder\n" }
  })
}

test "of two runs that save to one file at once, one is refused" with scenarios {
  is_there = each(false, true)
  with_tool(() => {
    if is_there { write_file("out", "") }
    check_concurrent("corner --stiffen --save out", "bare --stiffen --save out")
  })
}

test "work that's put in the file during a run is kept" with scenarios {
  with_tool(() => {
    operation = each(1..=40)
    (outcome, written) = sim.pause_at_file_operation(
      operation,
      1m,
      () => run_command("corner --stiffen --save out"),
      _ => write_file("out", "my work"),
    )

    if operation == 40 { expect written is none }  // So no operation was left out.
    if written is none {
      expect outcome.exit_code == 0
    } else {
      expect read_file("out") == "my work"
    }
  })
}

test "--long-pins lets a pin of 3 layers stand in for one of 2" with scenarios {
  frame = """
    beam base: 11 holes, hole 1 at (0, 0), toward (10, 0), layer 1
    beam mast: 9 holes, hole 1 at (0, 0), toward (0, 8), layer 2
    pin base 1 to mast 1
    spare 1 beam of 7 holes
    spare 2 pins of 3 layers
    """

  with_tool(() => {
    write_file("frame.txt", frame)
    expect run_command("frame.txt base mast --slope 3/4 --top 1 --long-pins")
      == CommandResult { stdout: expected_output("corner_stand_in") }
  })
}

test "a frame may give a pin's exact length, and nothing stands in without --long-pins"
    with scenarios {
  frame = """
    beam base: 11 holes, hole 1 at (0, 0), toward (10, 0), layer 1
    beam mast: 9 holes, hole 1 at (0, 0), toward (0, 8), layer 2
    pin base 1 to mast 1, 2 layers long
    spare 1 beam of 7 holes
    spare 2 pins of 3 layers
    """

  expected = """
    No brace was found between base and mast with your spare parts.
    One would fit if you also had 1 pin of 2 layers.
    Not tried: level or upright braces, and holes between grid points.

    """

  with_tool(() => {
    write_file("frame.txt", frame)
    expect run_command("frame.txt base mast") == CommandResult { exit_code: 1, stdout: expected }
  })
}

test "--long-pins shows a brace with exact pins if it can" with scenarios {
  frame = """
    beam low: 5 holes, hole 1 at (0, 0), toward (1, 0), layer 2
    beam high: 5 holes, hole 1 at (0, 3), toward (1, 3), layer 2
    spare 1 beam of 6 holes
    spare 2 pins of 3 layers
    """

  with_tool(() => {
    write_file("frame.txt", frame)
    expect run_command("frame.txt low high --slope +3/4 --top 1 --long-pins")
      == CommandResult { stdout: expected_output("exact_pins") }
  })
}

test "--long-pins takes the least extra length, and gives A the shorter pin" with scenarios {
  frame = """
    beam low: 5 holes, hole 1 at (0, 0), toward (1, 0), layer 1
    beam high: 5 holes, hole 1 at (0, 3), toward (1, 3), layer 1
    spare 1 beam of 6 holes
    spare 1 pin of 5 layers
    spare 1 pin of 4 layers
    spare 1 pin of 2 layers
    """

  with_tool(() => {
    write_file("frame.txt", frame)
    expect run_command("frame.txt low high --slope +3/4 --top 1 --long-pins")
      == CommandResult { stdout: expected_output("least_extra") }
  })
}

test "--long-pins may use stand-ins in the middle of a splice" with scenarios {
  frame = """
    beam low: 7 holes, hole 1 at (0, 0), toward (1, 0), layer 1
    beam high: 7 holes, hole 1 at (0, 8), toward (1, 8), layer 1
    spare 2 beams of 7 holes
    spare 1 pin of 2 layers
    spare 3 pins of 3 layers
    """

  with_tool(() => {
    write_file("frame.txt", frame)
    expect run_command("frame.txt low high --slope +4/3 --top 1 --straight --long-pins")
      == CommandResult { stdout: expected_output("splice_stand_ins") }
  })
}

test "--stiffen --long-pins names and saves the pins that are really used" with scenarios {
  frame = """
    # Two posts that swing on a base.
    beam base: 15 holes, hole 1 at (0, 0), toward (14, 0), layer 2
    beam left: 9 holes, hole 1 at (0, 0), toward (0, 8), layer 3
    beam right: 9 holes, hole 1 at (14, 0), toward (14, 8), layer 3
    pin base 1 to left 1
    pin base 15 to right 1
    spare 1 beam of 11 holes
    spare 1 beam of 7 holes
    spare 1 pin of 2 layers
    spare 3 pins of 3 layers

    """

  with_tool(() => {
    write_file("frame.txt", frame)
    expect run_command("frame.txt --stiffen --long-pins --save braced.txt")
      == CommandResult { stdout: expected_output("posts_plan_stand_in") }
    expect run_command("braced.txt --check") == CommandResult { stdout: "The frame is stiff.\n" }
    expect read_file("braced.txt")
      == frame.replace("spare 1", "spare 0").replace("spare 3", "spare 0") + """
        beam brace1: 11 holes, hole 1 at (6, 0), toward (0, 8), layer 1
        pin base 7 to brace1 1      # A at (6, 0), layers 1 to 2
        pin left 9 to brace1 11     # B at (0, 8), layers 1 to 3
        beam brace2: 7 holes, hole 1 at (10, 0), toward (14, 3), layer 1
        pin base 11 to brace2 1, 3 layers long  # A at (10, 0), layers 1 to 3
        pin right 4 to brace2 6     # B at (14, 3), layers 1 to 3

        """
  })
}

test "a pin that's too short for its holes is refused" with scenarios {
  frame = """
    beam base: 11 holes, hole 1 at (0, 0), toward (10, 0), layer 1
    beam mast: 9 holes, hole 1 at (0, 0), toward (0, 8), layer 3
    pin base 1 to mast 1, 2 layers long
    spare 1 beam of 7 holes
    spare 2 pins of 3 layers
    """

  with_tool(() => {
    write_file("frame.txt", frame)
    expect run_command("frame.txt base mast --long-pins")
      == refusal("frame.txt: line 3: this pin is too short, since those two holes need 3 layers")
  })
}

test "what's printed with --long-pins builds the options, and describes them truly" with scenarios {
  set_time_limit(120s)
  with_tool(() => {
    for seed in 0..600 {
      sample = short_of_pins(seed)
      outcome = run_command("- low high -s 30deg -n 1000 --long-pins", input: sample.text)
      wanted = find_options(sample.frame, sample.request()).map(option => option.brace.assembly)
      expect outcome.exit_code == if wanted.is_empty() { 1 } else { 0 }
      expect build_each(sample, outcome.stdout, 30.0) == wanted
    }
  })
}

test "a stand-in's extra length needs room, and may stick out above the last layer" with scenarios {
  frame = """
    beam low: 2 holes, hole 1 at (0, 0), toward (-1, 0), layer 1
    beam high: 2 holes, hole 1 at (4, 3), toward (5, 3), layer 999
    spare 1 beam of 6 holes
    spare 2 pins of 1000 layers
    """

  // The lid is solid over the pin, or has a hole there.
  lid = "beam lid: 2 holes, hole 1 at ({each("3.5", "4")}, 3), toward (5, 3), layer 1000"
  with_tool(() => {
    expect run_command("- low high --long-pins", input: frame).stdout
      .contains("  pin high 1 to brace1 6, 1000 layers long  # B at (4, 3), layers 999 to 1998\n")
    expect run_command("- low high --long-pins", input: "{frame}\n{lid}").exit_code == 1
  })
}

test "--stiffen says that it didn't try an upright brace" with scenarios {
  frame = """
    beam base: 5 holes, hole 1 at (0, 0), toward (4, 0), layer 1
    beam arm: 6 holes, hole 1 at (0, 0), toward (4, 3), layer 2
    pin base 1 to arm 1
    spare 1 beam of 4 holes
    spare 4 pins of 2 layers
    spare 4 pins of 3 layers
    """

  expected = """
    The frame can move in 1 way.
      Group 1: base
      Group 2: arm
    No brace that would stiffen it was found with the parts that are left.
    Not tried: level or upright braces, and holes between grid points.

    """

  with_tool(() => {
    expect run_command("- --stiffen", input: frame)
      == CommandResult { exit_code: 1, stdout: expected }
  })
}

test "a search says that it didn't try holes between grid points" with scenarios {
  frame = """
    beam base: 7 holes, hole 1 at (0, 0), toward (4, 0), layer 1
    beam arm: 5 holes, hole 1 at (0, 0), toward (4, 3), layer 2
    pin base 1 to arm 1
    spare 1 beam of 4 holes
    spare 4 pins of 2 layers
    spare 4 pins of 3 layers
    """

  expected = """
    No brace was found between base and arm with your spare parts.
    Not tried: level or upright braces, and holes between grid points.

    """

  with_tool(() => {
    expect run_command("- base arm", input: frame)
      == CommandResult { exit_code: 1, stdout: expected }
  })
}

test "a plan that stops short says how to get further" with scenarios {
  frame = """
    beam base: 7 holes, hole 1 at (0, 0), toward (1, 0), layer 1
    beam top: 5 holes, hole 1 at (6, 4), toward (6, 5), layer 2
    spare 4 beams of 11 holes
    spare 6 pins of 2 layers
    spare 6 pins of 3 layers
    """

  with_tool(() => {
    expect run_command("- --stiffen --save half", input: frame)
      == CommandResult { exit_code: 1, stdout: expected_output("plan_stops_short") }
    expect run_command("half --stiffen").exit_code == 0
  })
}

// The words for the brace, if it's of a kind that the search leaves out.
fn left_out_as(brace: Brace) -> Str? {
  [some(from), some(to)] =
    brace.pins().map(pin => pin.shaft.spot().point()) else return "holes between grid points"
  if from.x == to.x or from.y == to.y { "level or upright braces" } else { none }
}

test "if nothing is found where a beam would fit, the printout says that its kind wasn't tried"
    with scenarios {
  set_time_limit(120s)
  with_tool(() => {
    var kinds = Set<Text>()
    for seed in 0..2000 {
      sample = Sample(:scattered, seed)
      members = "{sample.frame.names[sample.start]} {sample.frame.names[sample.end]}"
      outcome = run_command("- {members}", input: sample.text)
      if outcome.exit_code == 0 { continue }

      untried = outcome.stdout.cut_text("\nNot tried: ").1 else ""
      for brace in unrestricted_singles(sample.frame, sample.start, sample.end) {
        kind = left_out_as(brace) else panic("a brace was missed in {sample.text}")
        sample.check(untried.contains(kind), "to hear that it didn't try {kind}")
        kinds.add(kind)
      }
    }

    expect kinds.size == 2
  })
}

test "an unfinished plan says what it didn't try, and offers another run whenever one would help"
    with scenarios {
  set_time_limit(120s)
  with_tool(() => {
    var helped = 0
    for seed in 0..300 {
      text = linkage(seed)
      outcome = run_command("- --stiffen --save {seed}.txt", input: text)
      is_offered = outcome.stdout.ends_with("may get further.\n")
      expect outcome.stdout.contains("\nNot tried: ") == (outcome.exit_code == 1)
      expect is_offered == (outcome.exit_code == 1 and outcome.stdout.contains("\nBrace 1: "))

      braces = outcome.stdout.count("\nBrace ")
      if run_command("{seed}.txt --stiffen").stdout.contains("\nBrace ")
          or run_command("- --stiffen -s +10deg", input: text).stdout.count("\nBrace ") > braces {
        expect is_offered
        helped += 1
      }
    }

    expect helped > 0
  })
}

const all_elbows = "These are all elbows. Use --straight to see braces with no hinge.\n"

test "a list of elbows points to --straight, if that has a splice" with scenarios {
  frame = """
    beam base: 11 holes, hole 1 at (0, 0), toward (10, 0), layer 1
    beam mast: 9 holes, hole 1 at (0, 0), toward (0, 8), layer 2
    pin base 1 to mast 1
    spare 2 beams of 7 holes
    spare 1 beam of 5 holes
    spare 6 pins of 2 layers
    """

  with_tool(() => {
    write_file("out.svg", "{drawn_by}\n<svg xmlns='http://www.w3.org/2000/svg'/>\n")
    expect run_command("- base mast --top 1 --svg out.svg", input: frame)
      == CommandResult { stdout: expected_output("elbow") + all_elbows }
    expect read_file("out.svg") is some(svg)
      and svg.contains("an elbow")
      and not svg.contains("--straight")
    expect run_command("- base mast --top 1 --straight --svg out.svg", input: frame)
      == CommandResult { stdout: expected_output("splice") }

    // A splice takes four pins.
    expect run_command("- base mast --top 1", input: frame.replace("6 pins", "3 pins"))
      == CommandResult { stdout: expected_output("elbow") }
  })
}

test "a list ends with the hint exactly when it's all elbows and --straight would list something"
    with scenarios {
  set_time_limit(120s)
  (flags, long_pins) = (each("-n 1", "-n 3 --every-place", "-n 1000"), each(false, true))
  with_tool(() => {
    var hinted = 0, only_elbows = 0
    for seed in 0..600 {
      sample = if long_pins { short_of_pins(seed) } else { Sample(:rails, seed) }
      command = "- low high {flags}{if long_pins { " --long-pins" } else { "" }}"
      printout = run_command(command, input: sample.text).stdout
      straight = run_command("{command} --straight", input: sample.text)
      shown = printout.count("\nOption ")
      are_elbows = shown > 0 and printout.count("with an elbow") == shown
      is_hidden = are_elbows and straight.exit_code == 0
      sample.check(printout.ends_with("\n\n{all_elbows}") == is_hidden, "a hint just if it helps")
      expect printout.count("--straight") == Int(is_hidden)
      expect not straight.stdout.contains("--straight")
      if is_hidden { hinted += 1 } else if are_elbows { only_elbows += 1 }
    }

    // The samples have the cases that matter, and the whole list hides nothing.
    expect only_elbows > 0
    if flags == "-n 1" { expect hinted > 0 } else if flags == "-n 1000" { expect hinted == 0 }
  })
}
