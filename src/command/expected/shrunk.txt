Braces from base to mast, for a slope of 16.3°
o is a hole, * a pin of the frame, █ the brace, and A to D its pins.

Option 1: one beam, 3 parts
  Slope: 16.3° falling from end to end, 0.0° off
  Shape: a 7-24-25 triangle
  Parts: 1 beam of 26 holes, 2 pins of 2 layers

   8  ·   ·   ·   ·   ·   ·   ·   ·   ·   ·   ·   ·   ·
      B▄▄▄▄
   6  o  ▀▀▀██▄▄▄▄·   ·   ·   ·   ·   ·   ·   ·   ·   ·
      o         ▀▀▀██▄▄▄▄
   4  o   ·   ·   ·   ·▀▀▀██▄▄▄   ·   ·   ·   ·   ·   ·
      o                       ▀▀▀██▄▄▄
   2  o   ·   ·   ·   ·   ·   ·   · ▀▀▀▀██▄▄▄ ·   ·   ·
      o                                    ▀▀▀▀██▄▄▄
   0  o─o─o─o─o─o─o─o─o─o─o─o─o─o─o─o─o─o─o─o─o─o─▀▀▀▀A
      0   2   4   6   8   10  12  14  16  18  20  22  24

  beam brace1: 26 holes, hole 1 at (24, 0), toward (0, 7), layer 2
  pin base 25 to brace1 1     # A at (24, 0), layers 1 to 2
  pin mast 7 to brace1 26     # B at (0, 7), layers 1 to 2

