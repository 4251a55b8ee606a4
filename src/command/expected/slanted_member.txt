Braces from base to ramp, for a slope of 45.0°
o is a hole, * a pin of the frame, █ the brace, and A to D its pins.

Option 1: two beams spliced in a line, 6 parts
  Slope: 53.1° falling from end to end, 8.1° off
  Shape: a 3-4-5 triangle
  Parts: 1 beam of 4 holes, 1 beam of 5 holes, 4 pins of 2 layers

  4  ·   ·   ·   D▄  ·   ·   ·
               // ██
  3  ·   ·   //o · ▀█▄   ·   ·
            o        █C
  2  ·   · / ·   ·   ·▀█▄·   ·
          o             ██
  1  · o//   ·   ·   ·   ▀█B ·
      //                   ██
  0  *───o───o───o───o───o──▀A
     0   1   2   3   4   5   6

  beam brace1: 4 holes, hole 1 at (6, 0), toward (3, 4), layer 2
  beam brace2: 5 holes, hole 1 at (3, 4), toward (6, 0), layer 3
  pin base 7 to brace1 1      # A at (6, 0), layers 1 to 2
  pin brace1 2 to brace2 5    # B, layers 2 to 3
  pin brace1 4 to brace2 3    # C, layers 2 to 3
  pin ramp 6 to brace2 1      # D at (3, 4), layers 2 to 3

