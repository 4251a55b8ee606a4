import ./frame { read_frame }
import ./helpers { corner }

fn moves(text: Str) -> (Int, List<List<Size>>) {
  motions = Motions.of(read_frame(text).assembly)
  (motions.ways(), motions.groups())
}

const loose = "beam loose: 3 holes, hole 1 at (20, 7), toward (22, 7), layer 1"

expect moves(loose) == (0, [[0]])
expect moves(corner) == (1, [[0], [1]])
expect moves("{corner}\n{loose}") == (4, [[0], [1], [2]])

test "a triangle is stiff" {
  expect moves("""
    {corner}
    beam tie: 6 holes, hole 1 at (4, 0), toward (0, 3), layer 3
    pin base 5 to tie 1
    pin mast 4 to tie 6
    """)
    == (0, [[0, 1, 2]])
}

test "a pin is a hinge for a beam that it only passes through" {
  expect moves("""
    beam mast: 4 holes, hole 1 at (0, 0), toward (0, 3), layer 2
    beam base: 5 holes, hole 1 at (0, 0), toward (4, 0), layer 1
    beam cover: 5 holes, hole 1 at (0, 0), toward (4, 0), layer 3
    beam above: 5 holes, hole 1 at (0, 0), toward (4, 0), layer 4
    pin base 1 to cover 1
    pin base 3 to cover 3
    """)
    == (4, [[0], [1, 2], [3]])
}

test "a pin is a hinge for a beam that its extra length ends in" {
  frame = "beam flag: 3 holes, hole 1 at (0, 0), toward (3, 4), layer 3\n{corner}"
  expect moves("{frame}, 2 layers long").0 == 4
  expect moves("{frame}, 3 layers long").0 == 2
}

test "three hinges give if they're in a line, and not if they very nearly are" {
  expect moves("""
    beam base: 1000 holes, hole 1 at (9000, 9000), toward (9001, 9000), layer 1
    beam near: 500 holes, hole 1 at (9000, 9000), toward (9001, 9000), layer 2
    beam far: 501 holes, hole 1 at (9999, 9000), toward (9998, 9000), layer 3
    pin base 1 to near 1
    pin near 500 to far 501
    pin base 1000 to far 1
    """)
    == (1, [[0], [1], [2]])

  // This triangle is 960 steps long, and only 31 high.
  expect moves("""
    beam base: 961 holes, hole 1 at (9000, 9000), toward (9001, 9000), layer 1
    beam near: 482 holes, hole 1 at (9000, 9000), toward (9480, 9031), layer 2
    beam far: 482 holes, hole 1 at (9960, 9000), toward (9480, 9031), layer 3
    pin base 1 to near 1
    pin near 482 to far 482
    pin base 961 to far 1
    """)
    == (0, [[0, 1, 2]])
}

// Two rails, which three links hold apart.
fn linked(last_link: Str) -> Text {
  """
    beam low: 13 holes, hole 1 at (0, 0), toward (1, 0), layer 1
    beam high: 13 holes, hole 1 at (0, 4), toward (1, 4), layer 1
    beam left: 5 holes, hole 1 at (0, 0), toward (0, 4), layer 2
    beam middle: 5 holes, hole 1 at (4, 0), toward (4, 4), layer 2
    pin low 1 to left 1
    pin high 1 to left 5
    pin low 5 to middle 1
    pin high 5 to middle 5
    beam right: 6 holes, hole 1 at (8, 0), toward {last_link}, layer 2
    pin low 9 to right 1
    """
}

test "a third link holds nothing if it's parallel" {
  expect moves("{linked("(8, 4)")}\npin high 9 to right 5") == (1, [[0], [1], [2], [3], [4]])
  expect moves("{linked("(11, 4)")}\npin high 12 to right 6") == (0, [[0, 1, 2, 3, 4]])
}
