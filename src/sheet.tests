import ./frame { read_frame }
import ./helpers { asking }
import ./samples { Layout, Sample, crowded_samples }
import ./search { Request, find_options }

// The base is above the mast, though it's listed first, and the brace goes under both.
fn drawn() -> Text {
  frame = read_frame("""
    beam <base>&: 5 holes, hole 1 at (0, 0), toward (1, 0), layer 3
    beam mast: 4 holes, hole 1 at (0, 0), toward (0, 1), layer 2
    spare 1 beam of 6 holes
    spare 1 pin of 2 layers
    spare 1 pin of 3 layers
    """)

  request = asking("0deg", top: 5)
  sheet(frame, request.slope, find_options(frame, request))
}

test "beams are painted from the lowest layer up" {
  svg = drawn()
  order =
    [brace_colors[0], member_colors[1], member_colors[0]].filter_map(color => svg.find_bytes(color))
  expect order.size == 3 and order.is_sorted()
}

test "pins are drawn where they go" {
  // (0, 3) is the window's top left corner, and (4, 0) is its bottom right one.
  expect drawn().contains("<circle cx='160.0' cy='128.0' r='9.0'")
  expect drawn().contains("<circle cx='32.0' cy='32.0' r='9.0'")
}

test "a beam's name can't add markup" {
  expect drawn().contains("&lt;base&gt;&amp;, on layer 3") and not drawn().contains("<base>")
}

test "each option has its words, and its beams have the colors that the key gives them" {
  layout = each(Layout.all)
  for seed in 0..100 {
    sample = Sample(layout, seed)
    for option in find_options(sample.frame, Request { ..sample.request(), top: 3 }) {
      svg = sheet(sample.frame, sample.request().slope, [option])
      words = facts(option, sample.request().slope) + build_lines(sample.frame, option.brace)
      expect words.all(line => svg.contains(">{line.replace("'", "&#39;")}<"))

      beams = option.brace.assembly.beams
      names = names_with(sample.frame, option.brace)
      board = Board { window: window_around(option.brace) }
      var colors = List.filled(sample.frame.names.size, bystander_color) + brace_colors
      colors[sample.start] = member_colors[0]
      colors[sample.end] = member_colors[1]
      for at, beam in beams {
        expect svg.contains(board.stroke(beam, 0.84, colors[at]).xml())
        (before, after) = svg.cut_text(">{names[at]}, on layer {beam.layer}<")
        if colors[at] == bystander_color {
          expect after is none
        } else {
          expect after is not none and before.cut_last('#').1?.first_bytes(6) == colors[at][1..]
        }
      }
    }
  }
}

// The x and y of a pin's letter, as they're written in the picture.
fn letter_in(svg: Str, letter: Char) -> (Text, Text)? {
  (before, after) = svg.cut_text(">{letter}</text>")
  _ = try after
  values = (try before.cut_last('<').1).split('\'').list()
  (values[1], values[3])
}

fn number_in(text: Str) -> F64 { text.to_float() else panic("{text} isn't a number") }

test "every pin's letter is in the clear, and is on its pin or has a line to it, at any scale" {
  set_time_limit(120s)
  var moved = Set<Char>()
  for sample in crowded_samples() {
    for option in find_options(sample.frame, sample.request()) {
      board = Board { window: window_around(option.brace) }
      svg = picture(board, option).xml()
      var middles = List<(F64, F64)>()
      for at, pin in option.brace.pins() {
        letter = "ABCD".char_list()[at]
        (x, y) = letter_in(svg, letter) else panic("{letter} isn't drawn")
        place = place_of(pin.shaft.spot())
        line = "<line x1='{board.x(place)}' y1='{board.y(place)}' x2='{x}' y2='{y}'"
        sample.check(
          (x, y) == (board.x(place), board.y(place)) or svg.contains(line),
          "{letter} to lead to its pin",
        )

        // A letter reaches 5 pixels from its middle, on a disk that reaches 9.
        (across, down) = (number_in(x), number_in(y))
        sample.check(
          9.0 <= across <= F64(board.width() - 9) and 9.0 <= down <= F64(board.height() - 9),
          "{letter} to be on the board",
        )
        sample.check(
          middles.all(other => (other.0 - across).hypot(other.1 - down) >= 14.0),
          "{letter} to cover no other letter",
        )
        middles.push((across, down))
        if (x, y) != (board.x(place), board.y(place)) { moved.add(letter) }
      }
    }
  }

  // Every letter had to give way somewhere, but never the first.
  expect moved.keys().sorted() == ['B', 'C', 'D']
}
