The frame can move in 2 ways.
  Group 1: base
  Group 2: left
  Group 3: right

o is a hole, * a pin of the frame, █ the brace, and A to D its pins.

Brace 1: base to left, one beam, 3 parts
  Slope: 53.1° falling from end to end, 8.1° off
  Shape: a 6-8-10 triangle
  Parts: 1 beam of 11 holes, 1 pin of 2 layers, 1 pin of 3 layers

   8  B▄  ·   ·   ·   ·   ·   ·   ·   ·   ·   ·
      │██
   7  o ▀█▄   ·   ·   ·   ·   ·   ·   ·   ·   ·
      │   ██
   6  o   ·▀█▄·   ·   ·   ·   ·   ·   ·   ·   ·
      │      ██
   5  o   ·   ▀█▄ ·   ·   ·   ·   ·   ·   ·   ·
      │         ██
   4  o   ·   ·  ▀█▄  ·   ·   ·   ·   ·   ·   ·
      │            ██
   3  o   ·   ·   · ▀█▄   ·   ·   ·   ·   ·   ·
      │               ██
   2  o   ·   ·   ·   ·▀█▄·   ·   ·   ·   ·   ·
      │                  ██
   1  o   ·   ·   ·   ·   ▀█▄ ·   ·   ·   ·   ·
      │                     ██
   0  *───o───o───o───o───o──▀A───o───o───o───o
      0   1   2   3   4   5   6   7   8   9   10

  beam brace1: 11 holes, hole 1 at (6, 0), toward (0, 8), layer 1
  pin base 7 to brace1 1      # A at (6, 0), layers 1 to 2
  pin left 9 to brace1 11     # B at (0, 8), layers 1 to 3

Brace 2: base to right, one beam, 3 parts
  Slope: 36.9° rising from end to end, 8.1° off
  Shape: a 3-4-5 triangle
  Parts: 1 beam of 7 holes, 2 pins of 3 layers

   8  ·   ·   ·   ·   ·   ·   ·   ·   o   ·
                                      │
   7  ·   ·   ·   ·   ·   ·   ·   ·   o   ·
                                      │
   6  ·   ·   ·   ·   ·   ·   ·   ·   o   ·
                                      │
   5  ·   ·   ·   ·   ·   ·   ·   ·   o   ·
                                      │
   4  ·   ·   ·   ·   ·   ·   ·   ·   o   ·
                                      │▄▄█
   3  ·   ·   ·   ·   ·   ·   ·   ·  ▄B▀  ·
                                  ▄█▀▀│
   2  ·   ·   ·   ·   ·   ·   ·▄▄█▀   o   ·
                             ▄█▀      │
   1  ·   ·   ·   ·   ·   ▄█▀▀·   ·   o   ·
                       ▄▄█▀           │
   0  *───o───o───o───A▀──o───o───o───*   ·
      6   7   8   9   10  11  12  13  14  15

  beam brace2: 7 holes, hole 1 at (10, 0), toward (14, 3), layer 1
  pin base 11 to brace2 1, 3 layers long  # A at (10, 0), layers 1 to 3
  pin right 4 to brace2 6     # B at (14, 3), layers 1 to 3

Parts in all: 1 beam of 11 holes, 1 beam of 7 holes, 1 pin of 2 layers, 3 pins of 3 layers
The frame is stiff.
