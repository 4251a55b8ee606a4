Braces from low to high, for a slope of 53.1° rising
o is a hole, * a pin of the frame, █ the brace, and A to D its pins.

Option 1: two beams spliced in a line, 6 parts
  Slope: 53.1° rising from end to end, 0.0° off
  Shape: a 6-8-10 triangle
  Parts: 2 beams of 7 holes, 1 pin of 2 layers, 3 pins of 3 layers

  8  o───o───o───o───o───o──▄D
                           ██
  7  ·   ·   ·   ·   ·   ▄█▀ ·
                        ██
  6  ·   ·   ·   ·   ·▄█▀·   ·
                     ██
  5  ·   ·   ·   · C█▀   ·   ·
                  ██
  4  ·   ·   ·  ▄█▀  ·   ·   ·
               ██
  3  ·   ·   ▄█B ·   ·   ·   ·
            ██
  2  ·   ·▄█▀·   ·   ·   ·   ·
         ██
  1  · ▄█▀   ·   ·   ·   ·   ·
      ██
  0  A▀──o───o───o───o───o───o
     0   1   2   3   4   5   6

  beam brace1: 7 holes, hole 1 at (0, 0), toward (6, 8), layer 2
  beam brace2: 7 holes, hole 1 at (6, 8), toward (0, 0), layer 3
  pin low 1 to brace1 1       # A at (0, 0), layers 1 to 2
  pin brace1 5 to brace2 7, 3 layers long  # B, layers 2 to 4
  pin brace1 7 to brace2 5, 3 layers long  # C, layers 2 to 4
  pin high 7 to brace2 1      # D at (6, 8), layers 1 to 3

