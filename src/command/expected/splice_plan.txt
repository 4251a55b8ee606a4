The frame can move in 1 way.
  Group 1: base
  Group 2: mast

o is a hole, * a pin of the frame, █ the brace, and A to D its pins.

Brace 1: base to mast, two beams spliced in a line, 6 parts
  Slope: 53.1° falling from end to end, 8.1° off
  Shape: a 6-8-10 triangle
  Parts: 2 beams of 7 holes, 4 pins of 2 layers

   8  D▄  ·   ·   ·   ·   ·   ·   ·   ·   ·   ·
      │██
   7  o ▀█▄   ·   ·   ·   ·   ·   ·   ·   ·   ·
      │   ██
   6  o   ·▀█▄·   ·   ·   ·   ·   ·   ·   ·   ·
      │      ██
   5  o   ·   ▀█C ·   ·   ·   ·   ·   ·   ·   ·
      │         ██
   4  o   ·   ·  ▀█▄  ·   ·   ·   ·   ·   ·   ·
      │            ██
   3  o   ·   ·   · B█▄   ·   ·   ·   ·   ·   ·
      │               ██
   2  o   ·   ·   ·   ·▀█▄·   ·   ·   ·   ·   ·
      │                  ██
   1  o   ·   ·   ·   ·   ▀█▄ ·   ·   ·   ·   ·
      │                     ██
   0  *───o───o───o───o───o──▀A───o───o───o───o
      0   1   2   3   4   5   6   7   8   9   10

  beam brace1: 7 holes, hole 1 at (6, 0), toward (0, 8), layer 2
  beam brace2: 7 holes, hole 1 at (0, 8), toward (6, 0), layer 1
  pin base 7 to brace1 1      # A at (6, 0), layers 1 to 2
  pin brace1 5 to brace2 7    # B, layers 1 to 2
  pin brace1 7 to brace2 5    # C, layers 1 to 2
  pin mast 9 to brace2 1      # D at (0, 8), layers 1 to 2

Parts in all: 2 beams of 7 holes, 4 pins of 2 layers
The frame is stiff.
