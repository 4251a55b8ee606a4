Braces from base to mast, for a slope of 36.9°
o is a hole, * a pin of the frame, █ the brace, and A to D its pins.

Option 1: one beam, 3 parts
  Slope: 36.9° falling from end to end, 0.0° off
  Shape: a 3-4-5 triangle
  Parts: 1 beam of 7 holes, 1 pin of 3 layers, 1 pin of 2 layers

   8  ·   o   ·   ·   ·   ·   ·   ·   ·   ·
          │
   7  ·   o   ·   ·   ·   ·   ·   ·   ·   ·
          │
   6  ·   o   ·   ·   ·   ·   ·   ·   ·   ·
          │
   5  ·   o   ·   ·   ·   ·   ·   ·   ·   ·
          │
   4  ·   o   ·   ·   ·   ·   ·   ·   ·   ·
       █▄▄│
   3  ·  ▀B▄  ·   ·   ·   ·   ·   ·   ·   ·
          │▀▀█▄
   2  ·   o   ▀█▄▄·   ·   ·   ·   ·   ·   ·
          │      ▀█▄
   1  ·   o   ·   ·▀▀█▄   ·   ·   ·   ·   ·
          │           ▀█▄▄
   0  ·   *───o───o───o──▀A───o───o───o───o
      -1  0   1   2   3   4   5   6   7   8

  beam brace1: 7 holes, hole 1 at (4, 0), toward (0, 3), layer 3
  pin base 5 to brace1 1      # A at (4, 0), layers 1 to 3
  pin mast 4 to brace1 6      # B at (0, 3), layers 2 to 3

