// Edits a frame's text as the student would, once a plan has been built.

import ./frame { spares_on }
import ./parts { Part }
import ./plan { Plan }
import ./report { build_lines }

const digits = ascii_set("0123456789")

// The count is a spare line's first number.
fn with_count(line: Str, count: Int) -> Text {
  start = line.find_in(digits) else panic("a spare line has a count")
  "{line[..start]}{count}{line[line.skip(start, digits)..]}"
}

// If several lines list a part, the earliest is used up first.
fn without_spares(text: Str, used: [Part]) -> Text {
  var owed = Map<Part, Int>(), lines = List<Text>()
  for part in used { owed.increment(part) }

  for line in text.split('\n') {
    if spares_on(line) is some((part, count))
        and owed.get(part) is some(due)
        and min(count, due) > 0 {
      taken = min(count, due)
      lines.push(with_count(line, count - taken))
      owed[part] = due - taken
    } else {
      lines.push(line)
    }
  }

  lines.join("\n")
}

// `text` is that of the frame that the plan is for.
pub fn braced_text(text: Str, plan: Plan) -> Text {
  newline = if text.contains("\r\n") { "\r\n" } else { "\n" }
  var edited = without_spares(text, plan.whole.parts())
  for step in plan.steps {
    if not edited.ends_with("\n") { edited.add(newline) }
    for line in build_lines(step.frame, step.option.brace) { edited.add("{line}{newline}") }
  }

  edited
}
