// The kinds of part, and how many of each the student owns.

// Real beams have a few dozen holes at most. The limit keeps the exact arithmetic from overflowing.
pub const max_holes = 1000
pub type HoleCount = Int where 2 <= it <= max_holes

// The distance from one hole of a beam to the next, in half steps.
pub table Spacing | halves: Pitch | noun: Str {
  whole           | 2             | "holes"
  half            | 1             | "half-step holes"
}

pub type Pitch = Int where 1 <= it <= 2

pub data BeamSize { holes: HoleCount, spacing: Spacing = :whole }

// The distance from the first hole to the last, in half steps.
pub fn BeamSize.span(self) -> Int { (@holes - 1) * @spacing.halves }

// A pin's length is the number of layers that it goes through.
pub type Part = beam(BeamSize) | pin(layers: Int)

// `long_pins` is whether a longer pin may stand in for a shorter one.
pub type Stock { counts: Map<Part, Size> = Map(), pub readonly long_pins: Bool }

pub fn Stock.new(long_pins: Bool = false) -> Stock { Stock { long_pins } }

// The same parts, of which no pin may stand in for another.
pub fn Stock.without_stand_ins(self) -> Stock { Stock { counts: @counts, long_pins: false } }

pub fn Stock.count(self, part: Part) -> Size { @counts.get(part) else 0 }

pub fn Stock.set(edit self, part: Part, count: Size) { @counts[part] = count }

// Whether there's enough of each kind, for a list that has an item for each piece.
pub fn Stock.covers(self, parts: [Part]) -> Bool {
  claim result == every part in parts { parts.count_of(part) <= @count(part) }

  parts.all(part => parts.count(other => other == part) <= @count(part))
}

// What's left after using some pieces that it covers.
pub fn Stock.without(self, parts: [Part]) -> Stock {
  var left = self
  for part in parts { left.set(part, left.count(part) - 1) }
  left
}

// The pieces that are left once the stock has run out.
pub fn Stock.shortfall(self, parts: [Part]) -> List<Part> {
  var missing = List<Part>()
  for at, part in parts {
    if parts[..at].count(other => other == part) >= @count(part) { missing.push(part) }
  }

  missing
}

// The beams in stock, shortest first. Of two that are as long, the one with fewer holes is first.
pub fn Stock.beam_sizes(self) -> List<BeamSize> {
  sizes =
    @counts.filter_map((part, count) => if part is :beam(size) and count > 0 { size } else { none })
  sizes.sorted_by(size => (size.span(), size.holes))
}

pub fn Stock.has_two_beams(self) -> Bool {
  sizes = @beam_sizes()
  sizes.size > 1 or sizes.any(size => @count(:beam(size)) > 1)
}

// The lengths of the pins in stock, shortest first.
pub fn Stock.pin_lengths(self) -> List<Int> {
  @counts
    .filter_map((part, count) => if part is :pin(layers) and count > 0 { layers } else { none })
    .sorted()
}

// Describes some pieces of one kind, as in "2 beams of 7 holes".
pub fn Part.counted(self, count: Int) -> Text {
  match self {
    :beam(size) => "{count.with_noun("beam", "beams")} of {size.holes} {size.spacing.noun}"
    :pin(layers) => "{count.with_noun("pin", "pins")} of {layers} layers"
  }
}

// Describes a list that has an item for each piece.
pub fn describe(parts: [Part]) -> Text {
  var counts = Map<Part, Int>()
  for part in parts { counts.increment(part) }
  counts.map((part, count) => part.counted(count)).join(", ")
}
