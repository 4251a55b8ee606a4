import ./frame { read_frame }
import ./helpers { asking }
import ./search { find_options }

// The window around the longest 3-4-5 brace, in a corner whose members are 40 steps long.
fn window_for(spare_holes: Int) -> Window {
  frame = read_frame("""
    beam base: 41 holes, hole 1 at (0, 0), toward (1, 0), layer 1
    beam mast: 40 holes, hole 1 at (0, 1), toward (0, 2), layer 1
    spare 1 beam of {spare_holes} holes
    spare 2 pins of 2 layers
    """)

  window_around(find_options(frame, asking("3/4", top: 1))[0].brace)
}

test "shows the frame up to 4 steps around the brace, and shrinks if that's over 22 across" {
  expect window_for(6) == Window { left: 0, right: 8, bottom: 0, top: 7, stride: 1 }
  expect window_for(23) == Window { left: -2, right: 20, bottom: 0, top: 18, stride: 1 }
  expect window_for(24) == Window { left: -4, right: 20, bottom: 0, top: 18, stride: 2 }
}
