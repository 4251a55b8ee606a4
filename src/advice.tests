import ./frame { read_frame }
import ./helpers { corner }
import ./parts { describe }
import ./slope { Slope }

fn advice(lines: [Str]) -> Text? {
  request = Request { start: 0, end: 1, slope: Slope { steepness: 0.0, lean: :either }, top: 5 }
  describe(try parts_to_get(read_frame(lines.join("\n")), request))
}

test "suggests only what's missing" {
  expect advice([corner, "spare 1 beam of 7 holes", "spare 1 pin of 2 layers"])
    == "1 pin of 3 layers"
  expect advice([corner, "spare 1 pin of 3 layers", "spare 1 pin of 2 layers"])
    == "1 beam of 11 holes"
}

test "suggests a half-step beam for members that are half a step out" {
  expect advice([
    "beam low: 2 holes, hole 1 at (0, 0), toward (1, 0), layer 1",
    "beam high: 2 holes, hole 1 at (1.5, 2), toward (2, 2), layer 1",
    "spare 1 pin of 2 layers",
  ]) == "1 beam of 6 half-step holes, 1 pin of 2 layers"
}

test "has no advice where no whole-number triangle exists" {
  expect advice([
    "beam low: 2 holes, hole 1 at (0, 0), toward (1, 0), layer 1",
    "beam high: 2 holes, hole 1 at (0, 1), toward (1, 1), layer 1",
  ]) is none
}
