Braces from low to high, for a slope of 36.9° rising
o is a hole, * a pin of the frame, █ the brace, and A to D its pins.

Option 1: one beam, 3 parts
  Slope: 36.9° rising from end to end, 0.0° off
  Shape: a 3-4-5 triangle
  Parts: 1 beam of 6 holes, 2 pins of 3 layers

  3  o───o───o───o──▄B
                 ▄█▀▀
  2  ·   ·   ·▄▄█▀   ·
            ▄█▀
  1  ·   ▄█▀▀·   ·   ·
      ▄▄█▀
  0  A▀──o───o───o───o
     0   1   2   3   4

  beam brace1: 6 holes, hole 1 at (0, 0), toward (4, 3), layer 4
  pin low 1 to brace1 1       # A at (0, 0), layers 2 to 4
  pin high 5 to brace1 6      # B at (4, 3), layers 2 to 4

