// --svg draws the braces, and replaces only an empty file or an earlier drawing.

import server/scenarios { CommandResult, read_file, run_command, write_file }
import ./tool { drawn_by, expected_output, posts, refusal, stocked, with_tool }

test "--svg saves a sheet as well, if a brace is found" with scenarios {
  with_tool(() => {
    expect run_command("corner base mast --svg out.svg") == run_command("corner base mast")
    expect read_file("out.svg") is some(svg)
      and svg.starts_with("{drawn_by}\n<svg")
      and svg.count("Option ") == 5

    expect run_command("bare base mast --svg empty.svg").exit_code == 1
    expect read_file("empty.svg") is none

    expect run_command("corner base mast --svg none/out.svg").exit_code == 3
  })
}

test "--stiffen --svg draws the plan's braces, if there are any" with scenarios {
  with_tool(() => {
    expect run_command("- --stiffen --svg plan.svg", input: posts)
      == CommandResult { stdout: expected_output("posts_plan") }
    svg = read_file("plan.svg") else panic("it wasn't drawn")
    (first, some(second)) = svg.cut_text(">Brace 2: base to right, one beam, 3 parts<")
      else panic("the second brace has no title")
    expect first.contains(">Brace 1: base to left, one beam, 3 parts<")
    expect first.contains(">left, on layer 3<") and first.contains(">brace1, on layer 1<")
    expect second.contains(">right, on layer 3<") and second.contains(">brace2, on layer 1<")

    // The second picture has the first brace in it too, and each beam is two lines.
    expect first.count("<line ") == 2 * 4 and second.count("<line ") == 2 * 5

    expect run_command("bare --stiffen --svg plan.svg").exit_code == 1
    expect read_file("plan.svg") == svg
    expect run_command("corner --stiffen --svg none/plan.svg").exit_code == 3
  })
}

test "--svg replaces an empty file or an earlier drawing" with scenarios {
  earlier = each("", "{drawn_by}\n<svg xmlns='http://www.w3.org/2000/svg'/>\n")
  with_tool(() => {
    write_file("out.svg", earlier)
    for top in [3, 1] {
      expect run_command("- base mast -n {top} --svg out.svg", input: stocked).exit_code == 0
      expect read_file("out.svg")?.count("Option ") == top
    }
  })
}

test "--svg replaces a file only if it's empty or its first line is just a drawing's"
    with scenarios {
  command = each("corner base mast --top 1", "corner --stiffen")
  with_tool(() => {
    expect run_command("{command} --svg new.svg").exit_code == 0
    drawing = read_file("new.svg") else panic("it wasn't drawn")

    // The line is cut short, added to or changed at each of its bytes.
    for at in 0..=drawn_by.size + 1 {
      (before, after) = ("{drawn_by}\n<svg/>"[..at], "{drawn_by}\n<svg/>"[at..])
      var works: List<Text> = [before]
      for slip in ["", "x", " ", "\n", "\r", "\r\n", "\u{feff}"] {
        works.extend([before + slip, before + slip + after, before + slip + after[1..]])
      }

      for work in Set.of(works) {
        write_file("work", work)
        may_go = work.is_empty() or work.replace("\r\n", "\n").cut('\n').0 == drawn_by
        expect (work, run_command("{command} --svg work").exit_code)
          == (work, if may_go { 0 } else { 2 })
        expect read_file("work") == if may_go { drawing } else { work }
      }
    }

    expect drawing.starts_with("{drawn_by}\n<svg ")
  })
}

test "--svg refuses a logo, a web page or the frame, and says why" with scenarios {
  logo = """
    <svg xmlns='http://www.w3.org/2000/svg' width='920' height='620'>
    <circle cx='50' cy='50' r='40'/>
    </svg>

    """

  page = "<!doctype html>\n<title>My robot</title>\n"
  command = each("corner base mast", "corner --stiffen")
  with_tool(() => {
    write_file("logo.svg", logo)
    write_file("page.html", page)
    for file in ["logo.svg", "page.html", "corner", "./corner"] {
      expect run_command("{command} --svg {file}")
        == refusal("--svg won't replace {file}, which isn't a drawing")
    }

    expect read_file("logo.svg") == logo and read_file("page.html") == page
    expect read_file("corner") == stocked
  })
}

test "no file that holds any of the frame is lost, however the frame is passed" with scenarios {
  opening = each("", "\n", "  ", "\u{feff}", "# <svg> goes here\n")
  lines = (opening + stocked).lines().map(line => "{line}\n")
  whole = lines.join("")
  with_tool(() => {
    write_file("whole", whole)
    for (source, input) in [("whole", ""), ("./whole", ""), ("-", whole[..])] {
      expect run_command("{source} base mast --svg whole", input: input).exit_code == 2
      expect read_file("whole") == whole
    }

    // A pipe may have joined several files.
    for start in 0..lines.size {
      for end in start + 1..=lines.size {
        piece = lines[start..end].join("")
        write_file("piece", piece)
        expect run_command("- base mast --svg piece", input: whole).exit_code == 2
        expect read_file("piece") == piece
      }
    }
  })
}
