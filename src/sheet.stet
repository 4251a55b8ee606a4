// Draws options, or a plan's braces, to scale on one SVG sheet, with the beams stacked in their
// real order.

import markup
import ./beams { Beam }
import ./brace { Brace, names_with }
import ./frame { Frame }
import ./plan { Step }
import ./report { build_lines, facts, step_title, title }
import ./search { Option }
import ./slope { Slope }
import ./view { Place, Window, ends_of, lettered_places, place_of, window_around }

// The first line of every drawing, which sets it apart from a student's own files.
pub const signature = "<!-- Drawn by braces, which may replace this file. -->"

// These are in pixels.
const sheet_width = 920
const padding = 24
const mark_spacing = 32
const line_height = 20
const letter_gap = 15.0
const letter_sidestep = 22.0

const board_color = "#f4ead8"
const pin_color = "#b3202c"
const bystander_color = "#a9afb6"
const member_colors: [Str] = ["#4f86c6", "#8b72be"]
const brace_colors: [Str] = ["#f08a24", "#3fae6b"]

fn pixels(number: F64) -> Text { number.to_fixed(1) }

// Turns places in a window into pixels.
type Board { window: Window }

fn Board.step(self) -> F64 { F64(mark_spacing) / F64(@window.stride) }

// The board has a border of one mark around the window.
fn Board.width(self) -> Int {
  ((@window.right - @window.left) / @window.stride + 2) * mark_spacing
}

fn Board.height(self) -> Int {
  ((@window.top - @window.bottom) / @window.stride + 2) * mark_spacing
}

fn Board.x(self, place: Place) -> Text {
  pixels((place.x - F64(@window.left - @window.stride)) * @step())
}

fn Board.y(self, place: Place) -> Text {
  pixels((F64(@window.top + @window.stride) - place.y) * @step())
}

fn Board.dot(self, place: Place, radius: F64, color: Str) -> Html {
  "<circle cx='{@x(place)}' cy='{@y(place)}' r='{pixels(radius)}' fill='{color}'/>"
}

fn Board.stroke(self, beam: Beam, steps_wide: F64, color: Str) -> Html {
  (first, last) = ends_of(beam)
  """
    <line x1='{@x(first)}' y1='{@y(first)}' x2='{@x(last)}' y2='{@y(last)}'
      stroke='{color}' stroke-width='{pixels(steps_wide * @step())}' stroke-linecap='round'/>
    """
}

fn beam_shape(board: Board, beam: Beam, color: Str) -> Html {
  var shapes: List<Html> = [board.stroke(beam, 0.92, "#39424c"), board.stroke(beam, 0.84, color)]

  // Holes of less than a pixel would only swell the file.
  radius = 0.19 * board.step()
  if radius >= 0.5 {
    for hole in 1..=beam.size.holes {
      shapes.push(board.dot(place_of(beam.spot(hole)), radius, "#ffffff"))
    }
  }

  "<g opacity='0.92'>{shapes}</g>"
}

fn color_of(option: Option, position: Size) -> Str {
  frame_beams = option.brace.frame_beams
  if position >= frame_beams { return brace_colors[position - frame_beams] }

  (start, end) = option.members()
  if [start, end].find(position) is some(member) { member_colors[member] } else { bystander_color }
}

fn pegboard(board: Board) -> List<Html> {
  var shapes: List<Html> = [
    "<rect width='{board.width()}' height='{board.height()}' rx='8' fill='{board_color}'/>",
  ]
  window = board.window
  for x in window.left..=window.right by window.stride {
    for y in window.bottom..=window.top by window.stride {
      shapes.push(board.dot(Place { x: F64(x), y: F64(y) }, 2.5, "#c9b793"))
    }
  }

  shapes
}

// Where to draw a pin's letter: on the pin, or else off to one side. These places are twice the gap
// apart, so each earlier letter can rule out only one.
fn Board.clear_place(self, pin: Place, taken: [Place]) -> Place {
  (gap, aside) = (letter_gap / @step(), letter_sidestep / @step())
  [(0.0, 0.0), (aside, aside), (-aside, -aside), (-aside, aside), (aside, -aside)]
      .map(((run, rise)) => Place { x: pin.x + run, y: pin.y + rise })
      .first_where(place => taken.all(other => (other.x - place.x).hypot(other.y - place.y) >= gap))
    else panic("a brace has at most four pins")
}

// A letter that's off to one side has a line to its pin, which goes under all the letters.
fn letters(board: Board, brace: Brace) -> List<Html> {
  var lines = List<Html>(), disks = List<Html>(), taken = List<Place>()
  for (letter, pin) in lettered_places(brace) {
    place = board.clear_place(pin, taken)
    taken.push(place)
    if place != pin {
      lines.push("""
        <line x1='{board.x(pin)}' y1='{board.y(pin)}' x2='{board.x(place)}' y2='{board.y(place)}'
          stroke='{pin_color}' stroke-width='3' stroke-linecap='round'/>
        """)
    }

    text = "{letter}"
    disks.push(board.dot(place, 9.0, pin_color))
    disks.push("""
      <text x='{board.x(place)}' y='{board.y(place)}' dy='4' text-anchor='middle'
        font-size='12' font-weight='bold' fill='white'>{text}</text>
      """)
  }

  lines + disks
}

fn picture(board: Board, option: Option) -> Html {
  brace = option.brace
  beams = brace.assembly.beams
  var shapes = pegboard(board)
  for position in List.filled_by(beams.size, at => at).sorted_by(at => beams[at].layer) {
    shapes.push(beam_shape(board, beams[position], color_of(option, position)))
  }

  for pin in brace.assembly.pins[..brace.frame_pins] {
    shapes.push(board.dot(place_of(pin.shaft.spot()), 0.22 * board.step(), "#39424c"))
  }

  shapes.append(letters(board, brace))
  Html.join(shapes)
}

// Collects what's on the sheet, from the top down.
type Sheet { items: List<Html> = [], height: Int = padding }

fn Sheet.add(edit self, height: Int, item: Html) {
  @items.push("<g transform='translate({padding} {@height})'>{item}</g>\n")
  @height += height
}

fn Sheet.add_option(edit self, frame: Frame, slope: Slope, option: Option, heading: Str) {
  @add(28, "<text y='18' font-size='18' font-weight='bold'>{heading}</text>")
  for line in facts(option, slope) { @add(line_height, "<text y='14'>{line}</text>") }

  // The inner svg cuts off the parts of the frame that are outside the window.
  brace = option.brace
  board = Board { window: window_around(brace) }
  @add(
    board.height() + line_height,
    "<svg y='8' width='{board.width()}' height='{board.height()}'>{picture(board, option)}</svg>",
  )

  for position, name in names_with(frame, brace) {
    color = color_of(option, position)
    if color == bystander_color { continue }
    @add(line_height, """
      <circle cx='7' cy='9' r='7' fill='{color}'/>
      <text x='22' y='14'>{name}, on layer {brace.assembly.beams[position].layer}</text>
      """)
  }

  for line in build_lines(frame, brace) {
    @add(line_height, "<text y='22' font-family='monospace' font-size='13'>{line}</text>")
  }

  @height += 2 * padding
}

fn Sheet.svg(self) -> Text {
  svg: Html = """
    <svg xmlns='http://www.w3.org/2000/svg' width='{sheet_width}' height='{@height}'
      viewBox='0 0 {sheet_width} {@height}' font-family='sans-serif' font-size='14' fill='#20262c'>
    <rect width='100%' height='100%' fill='white'/>
    {@items}</svg>

    """

  "{signature}\n{svg.xml()}"
}

pub fn sheet(frame: Frame, slope: Slope, options: [Option]) -> Text {
  var page = Sheet {}
  for at, option in options { page.add_option(frame, slope, option, title(option, at + 1)) }

  page.svg()
}

// Each brace is drawn on the frame with the earlier ones.
pub fn plan_sheet(steps: [Step], slope: Slope) -> Text {
  var page = Sheet {}
  for at, step in steps {
    page.add_option(step.frame, slope, step.option, step_title(step, at + 1))
  }

  page.svg()
}
