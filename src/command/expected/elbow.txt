Braces from base to mast, for a slope of 45.0°
o is a hole, * a pin of the frame, █ the brace, and A to D its pins.

Option 1: two beams with an elbow, 5 parts
  Slope: 45.0° falling from end to end, 0.0° off
  Shape: a 3-4-5 triangle, then a 3-4-5 triangle
  Parts: 2 beams of 7 holes, 3 pins of 2 layers
  The elbow at B is a hinge, so this won't stiffen the frame by itself.

   8  o   ·   ·   ·   ·   ·   ·   ·   ·   ·   ·
      │
   7  C▄  ·   ·   ·   ·   ·   ·   ·   ·   ·   ·
      │██
   6  o ▀█▄   ·   ·   ·   ·   ·   ·   ·   ·   ·
      │   ██
   5  o   ·▀█▄·   ·   ·   ·   ·   ·   ·   ·   ·
      │      ██
   4  o   ·   ▀█▄ ·   ·   ·   ·   ·   ·   ·   ·
      │        ███
   3  o   ·   ·  ▀B▄  ·   ·   ·   ·   ·   ·   ·
      │            ███▄
   2  o   ·   ·   · ▀▀▀█▄▄·   ·   ·   ·   ·   ·
      │                  ▀█▄
   1  o   ·   ·   ·   ·   ·▀▀█▄   ·   ·   ·   ·
      │                       ▀█▄▄
   0  *───o───o───o───o───o───o──▀A───o───o───o
      0   1   2   3   4   5   6   7   8   9   10

  beam brace1: 7 holes, hole 1 at (7, 0), toward (3, 3), layer 2
  beam brace2: 7 holes, hole 1 at (0, 7), toward (3, 3), layer 1
  pin base 8 to brace1 1      # A at (7, 0), layers 1 to 2
  pin brace1 6 to brace2 6    # B at (3, 3), layers 1 to 2
  pin mast 8 to brace2 1      # C at (0, 7), layers 1 to 2

