// Exact positions on the board. Every length here is a whole number of half steps, where a step is
// the distance between two of the board's holes. x runs to the right, and y runs up.

pub const halves_per_step = 2

// The board's size only keeps the exact arithmetic from overflowing.
pub const max_steps = 10_000
pub type Coordinate = Int where -halves_per_step * max_steps <= it <= halves_per_step * max_steps

// A point of the grid.
pub data Point { x: Coordinate, y: Coordinate }

// Returns none if that's off the board.
pub fn Point.moved(self, shift: Shift) -> Point? {
  Point { x: try Coordinate.of(@x + shift.run), y: try Coordinate.of(@y + shift.rise) }
}

pub fn Point.shift_to(self, other: Point) -> Shift {
  Shift { run: other.x - @x, rise: other.y - @y }
}

// The way from one point of the grid to another.
pub data Shift { run: Side, rise: Side }
pub type Side = Int where -40_000 <= it <= 40_000

pub fn Shift.is_slanted(self) -> Bool { @run != 0 and @rise != 0 }

pub fn Shift.is_parallel(self, other: Shift) -> Bool { @run * other.rise == @rise * other.run }

pub fn Shift.dot(self, other: Shift) -> Int { @run * other.run + @rise * other.rise }

pub fn Shift.length_squared(self) -> Int { @run * @run + @rise * @rise }

// A shift whose length is a whole number: a whole-number triangle, or a run along a row or a
// column.
pub type Triangle { pub readonly shift: Shift, pub readonly length: Length }
  claim @shift.run * @shift.run + @shift.rise * @shift.rise == @length * @length

pub type Length = Int where 1 <= it <= 60_000

// Returns none if the shift's length is zero, or isn't a whole number of half steps.
pub fn Shift.triangle(self) -> Triangle? {
  claim if result is some(triangle) { triangle.shift == self }

  square = @length_squared()
  length = try Length.of(square.isqrt())
  if length * length == square { Triangle { shift: self, length } } else { none }
}

// Lists every shift that has a whole length of at most `longest`.
pub fn triangles_up_to(longest: Side) -> List<Triangle> {
  var triangles = List<Triangle>()
  for run in -longest..=longest {
    for rise in -longest..=longest {
      if Shift { run, rise }.triangle() is some(triangle) and triangle.length <= longest {
        triangles.push(triangle)
      }
    }
  }

  triangles
}

// A position that may be between the grid's points: (x / per, y / per).
pub data Spot { x: Numerator, y: Numerator, per: Length }
pub type Numerator = Int where -2_000_000_000 <= it <= 2_000_000_000

pub fn Spot.coincides(self, other: Spot) -> Bool {
  @x * other.per == other.x * @per and @y * other.per == other.y * @per
}

pub proof fn coinciding_is_transitive(shared_spot: Spot, a: Spot, b: Spot) {
  require shared_spot.coincides(a), shared_spot.coincides(b)
  claim a.coincides(b)
}

// Returns the point of the grid that's exactly here, if there's one.
pub fn Spot.point(self) -> Point? {
  claim if result is some(point) { point.x * @per == @x and point.y * @per == @y }

  if @x % @per != 0 or @y % @per != 0 { return none }
  Point { x: try Coordinate.of(@x / @per), y: try Coordinate.of(@y / @per) }
}

// A line that starts on the grid, and runs along a whole-number triangle.
pub data Line { origin: Point, heading: Triangle }

// A distance along a line, which is negative behind its origin.
pub type Offset = Int where -4000 <= it <= 4000

// Returns none unless the distance between the two points is whole.
pub fn Line.through(origin: Point, target: Point) -> Line? {
  Line { origin, heading: try origin.shift_to(target).triangle() }
}

pub fn Line.spot(self, offset: Offset) -> Spot {
  Spot {
    x: @origin.x * @heading.length + offset * @heading.shift.run,
    y: @origin.y * @heading.length + offset * @heading.shift.rise,
    per: @heading.length,
  }
}

// Writes a number of half steps in steps, as in "3" or "-0.5".
pub fn steps_text(halves: Int) -> Text {
  sign = if halves < 0 { "-" } else { "" }
  fraction = if halves % halves_per_step == 0 { "" } else { ".5" }
  "{sign}{(halves / halves_per_step).abs()}{fraction}"
}

pub Point is Shown {
  fn text(self) -> Text { "({steps_text(@x)}, {steps_text(@y)})" }
}
