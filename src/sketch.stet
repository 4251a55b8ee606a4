// Draws a brace in characters, for the terminal.

import ./beams { Beam }
import ./brace { Brace }
import ./view { Place, Window, ends_of, lettered_places, nearest, place_of, window_around }

pub const legend = "o is a hole, * a pin of the frame, █ the brace, and A to D its pins."

// A character is about twice as tall as it's wide, so these make the grid square.
const columns_per_mark = 4
const rows_per_mark = 2
const aspect = F64(columns_per_mark / rows_per_mark)

type Canvas { window: Window, rows: List<List<Char>> }

fn Canvas.new(window: Window) -> Canvas {
  width = (window.right - window.left) / window.stride * columns_per_mark + 1
  height = (window.top - window.bottom) / window.stride * rows_per_mark + 1
  rows = List.filled_by(height, row => List.filled_by(width, column => {
    if row % rows_per_mark == 0 and column % columns_per_mark == 0 { '·' } else { ' ' }
  }))

  Canvas { window, rows }
}

fn Canvas.column(self, place: Place) -> F64 {
  (place.x - F64(@window.left)) * F64(columns_per_mark) / F64(@window.stride)
}

fn Canvas.row(self, place: Place) -> F64 {
  (F64(@window.top) - place.y) * F64(rows_per_mark) / F64(@window.stride)
}

fn Canvas.has(self, row: Int, column: Int) -> Bool {
  0 <= row < @rows.size and 0 <= column < @rows[row].size
}

// What's outside the window is left out.
fn Canvas.put(edit self, place: Place, mark: Char) {
  (row, column) = (nearest(@row(place)), nearest(@column(place)))
  if @has(row, column) { @rows[row][column] = mark }
}

// Two pins may fall in one character, so a letter takes the closest that has no letter yet.
fn Canvas.put_letter(edit self, place: Place, letter: Char) {
  (y, x) = (@row(place), @column(place))
  var free = List<(Int, Int)>()
  for row in [0, -1, 1].map(step => nearest(y) + step) {
    for column in [0, -1, 1].map(step => nearest(x) + step) {
      if @has(row, column) and @rows[row][column] is not 'A'..='D' { free.push((row, column)) }
    }
  }

  closest = free.min_by(((row, column)) => (F64(column) - x).hypot((F64(row) - y) * aspect))
    else panic("even a corner has room for four letters")
  @rows[closest.0][closest.1] = letter
}

// Places along a beam, one for each row or column that it crosses.
fn Canvas.trail(self, beam: Beam) -> List<Place> {
  (first, last) = ends_of(beam)
  count = 1 + nearest(max((@column(last) - @column(first)).abs(), (@row(last) - @row(first)).abs()))
  List.filled_by(count + 1, at => {
    share = F64(at) / F64(count)
    Place { x: first.x + share * (last.x - first.x), y: first.y + share * (last.y - first.y) }
  })
}

fn stroke_for(beam: Beam) -> Char {
  shift = beam.line.heading.shift
  if shift.rise == 0 {
    '─'
  } else if shift.run == 0 {
    '│'
  } else if shift.rise * shift.run > 0 {
    '/'
  } else {
    '\\'
  }
}

fn Canvas.draw_frame_beam(edit self, beam: Beam) {
  for place in @trail(beam) { @put(place, stroke_for(beam)) }
  for hole in 1..=beam.size.holes { @put(place_of(beam.spot(hole)), 'o') }
}

// Half the width of a brace's line, in columns.
const half_width = 0.75

// Whether a place, given in columns and rows, is inside the line that stands for the beam.
fn Canvas.is_inked(self, beam: Beam, column: F64, row: F64) -> Bool {
  (first, last) = ends_of(beam)
  (x, y) = (column - @column(first), (row - @row(first)) * aspect)
  (run, rise) = (@column(last) - @column(first), (@row(last) - @row(first)) * aspect)
  share = ((x * run + y * rise) / (run * run + rise * rise)).clamp(0.0, 1.0)
  (x - share * run).hypot(y - share * rise) <= half_width
}

// Each character has an upper and a lower half, which keeps a slanted line smooth.
fn Canvas.draw_brace(edit self, beams: [Beam]) {
  for row in 0..@rows.size {
    for column in 0..@rows[row].size {
      upper = beams.any(beam => @is_inked(beam, F64(column), F64(row) - 0.25))
      lower = beams.any(beam => @is_inked(beam, F64(column), F64(row) + 0.25))
      if upper or lower {
        @rows[row][column] = if not lower { '▀' } else if not upper { '▄' } else { '█' }
      }
    }
  }
}

// The rows with their y on the left, and then a row with the x of each column that has room.
fn Canvas.lines(self) -> List<Text> {
  widest = [@window.left, @window.right, @window.bottom, @window.top]
      .map(edge => "{edge}".size)
      .max()
    else panic("a window has edges")

  var lines = List<Text>()
  for at, row in @rows {
    y = if at % rows_per_mark == 0 {
      "{@window.top - at / rows_per_mark * @window.stride}"
    } else {
      ""
    }

    var line = "{y.pad_start(widest)}  "
    for mark in row { line.push_char(mark) }
    lines.push(line.trim_end())
  }

  marks_per_label = (widest + 1).ceil_div(columns_per_mark)
  var labels = " ".repeat(widest + 2)
  for x in @window.left..=@window.right by @window.stride * marks_per_label {
    labels.add("{x}".pad_end(columns_per_mark * marks_per_label))
  }

  lines.push(labels.trim_end())
  lines
}

pub fn sketch(brace: Brace) -> List<Text> {
  var canvas = Canvas(window_around(brace))
  for beam in brace.assembly.beams[..brace.frame_beams].sorted_by(beam => beam.layer) {
    canvas.draw_frame_beam(beam)
  }

  for pin in brace.assembly.pins[..brace.frame_pins] { canvas.put(place_of(pin.shaft.spot()), '*') }

  // The brace is drawn over the frame, whatever its layer, so that none of it is hidden.
  canvas.draw_brace(brace.beams())
  for (letter, place) in lettered_places(brace) { canvas.put_letter(place, letter) }

  canvas.lines()
}
