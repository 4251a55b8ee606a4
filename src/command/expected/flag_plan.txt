The frame can move in 2 ways.
  Group 1: low
  Group 2: high
  Group 3: left
  Group 4: right
  Group 5: flag

o is a hole, * a pin of the frame, █ the brace, and A to D its pins.

Brace 1: high to flag, one beam, 3 parts
  Slope: 53.1° rising from end to end, 0.0° off
  Shape: a 3-4-5 triangle
  Parts: 1 beam of 11 holes, 1 pin of 2 layers, 1 pin of 3 layers

  16  ·   ·   ·   ·   ·   ·   ·   ·   ·   ·  ▄█   ·
                                            ██
  15  ·   ·   ·   ·   ·   ·   ·   ·   ·   ▄█▀ ·   ·
                                         ██
  14  ·   ·   ·   ·   ·   ·   ·   ·   ·▄█▀·   ·   ·
                                      ██
  13  ·   ·   ·   ·   ·   ·   ·   · ▄█▀   ·   ·   ·
                                   ██
  12  ·   ·   ·   ·   ·   ·   ·  ▄B▀  ·   ·   ·   ·
                                ██│
  11  ·   ·   ·   ·   ·   ·   ▄█▀ o   ·   ·   ·   ·
                             ██   │
  10  ·   ·   ·   ·   ·   ·▄█▀·   o   ·   ·   ·   ·
                          ██      │
   9  ·   ·   ·   ·   · ▄█▀   ·   o   ·   ·   ·   ·
                       ██         │
   8  ·   ·   ·   *───A▀──o───o───*───o───o───o───*
                //                              //
   7  ·   ·   ·/o ·   ·   ·   ·   ·   ·   ·   ·/o ·
             o/                              o/
   6  ·   ·// ·   ·   ·   ·   ·   ·   ·   ·// ·   ·
          /o                              /o
   5  · o/·   ·   ·   ·   ·   ·   ·   · o/·   ·   ·
       /                               /
   4  o   ·   ·   ·   ·   ·   ·   ·   o   ·   ·   ·
      3   4   5   6   7   8   9   10  11  12  13  14

  beam brace1: 11 holes, hole 1 at (7, 8), toward (10, 12), layer 1
  pin high 2 to brace1 1      # A at (7, 8), layers 1 to 2
  pin flag 5 to brace1 6      # B at (10, 12), layers 1 to 3

Parts in all: 1 beam of 11 holes, 1 pin of 2 layers, 1 pin of 3 layers
The frame can move in 1 way.
  Group 1: low
  Group 2: high, flag, brace1
  Group 3: left
  Group 4: right
No brace that would stiffen it was found with the parts that are left.
Not tried: level or upright braces, and holes between grid points.
Another --slope, or --save and then --stiffen on that file, may get further.
