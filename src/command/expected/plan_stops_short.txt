The frame can move in 3 ways.
  Group 1: base
  Group 2: top

o is a hole, * a pin of the frame, █ the brace, and A to D its pins.

Brace 1: base to top, one beam, 3 parts
  Slope: 53.1° rising from end to end, 8.1° off
  Shape: a 6-8-10 triangle
  Parts: 1 beam of 11 holes, 1 pin of 3 layers, 1 pin of 2 layers

  8  ·   ·   ·   ·   ·   ·  ▄B
                           ██│
  7  ·   ·   ·   ·   ·   ▄█▀ o
                        ██   │
  6  ·   ·   ·   ·   ·▄█▀·   o
                     ██      │
  5  ·   ·   ·   · ▄█▀   ·   o
                  ██         │
  4  ·   ·   ·  ▄█▀  ·   ·   o
               ██
  3  ·   ·   ▄█▀ ·   ·   ·   ·
            ██
  2  ·   ·▄█▀·   ·   ·   ·   ·
         ██
  1  · ▄█▀   ·   ·   ·   ·   ·
      ██
  0  A▀──o───o───o───o───o───o
     0   1   2   3   4   5   6

  beam brace1: 11 holes, hole 1 at (0, 0), toward (6, 8), layer 3
  pin base 1 to brace1 1      # A at (0, 0), layers 1 to 3
  pin top 5 to brace1 11      # B at (6, 8), layers 2 to 3

Brace 2: base to top, one beam, 3 parts
  Slope: 53.1° rising from end to end, 8.1° off
  Shape: a 3-4-5 triangle
  Parts: 1 beam of 11 holes, 1 pin of 3 layers, 1 pin of 2 layers

  8  ·   ·   ·   ·   ·   ·   *   ·   ·  ▄█
                           //│         ██
  7  ·   ·   ·   ·   ·   ·/o o   ·   ▄█▀ ·
                        o/   │      ██
  6  ·   ·   ·   ·   ·// ·   o   ·▄█▀·   ·
                     /o      │   ██
  5  ·   ·   ·   · o/·   ·   o ▄█▀   ·   ·
                  /          │██
  4  ·   ·   ·   o   ·   ·  ▄B▀  ·   ·   ·
                /          ██
  3  ·   ·   ·/o ·   ·   ▄█▀ ·   ·   ·   ·
            o/          ██
  2  ·   · //·   ·   ·▄█▀·   ·   ·   ·   ·
         /o          ██
  1  · o/·   ·   · ▄█▀   ·   ·   ·   ·   ·
      //          ██
  0  *───o───o───A▀──o───o───o   ·   ·   ·
     0   1   2   3   4   5   6   7   8   9

  beam brace2: 11 holes, hole 1 at (3, 0), toward (6, 4), layer 3
  pin base 4 to brace2 1      # A at (3, 0), layers 1 to 3
  pin top 1 to brace2 6       # B at (6, 4), layers 2 to 3

Parts in all: 2 beams of 11 holes, 2 pins of 3 layers, 2 pins of 2 layers
The frame can move in 1 way.
  Group 1: base
  Group 2: top
  Group 3: brace1
  Group 4: brace2
No brace that would stiffen it was found with the parts that are left.
Not tried: level or upright braces, and holes between grid points.
Another --slope, or --save and then --stiffen on that file, may get further.
