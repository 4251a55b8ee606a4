Braces from low to high, for a slope of 50.0° rising
o is a hole, * a pin of the frame, █ the brace, and A to D its pins.

Option 1: one beam, 3 parts
  Slope: 53.1° rising from end to end, 3.1° off
  Shape: a 3-4-5 triangle
  Parts: 1 beam of 6 holes, 2 pins of 2 layers

  4  o───o───o──▄B───o
               ██
  3  ·   ·   ▄█▀ ·   ·
            ██
  2  ·   ·▄█▀·   ·   ·
         ██
  1  · ▄█▀   ·   ·   ·
      ██
  0  A▀──o───o───o───o
     0   1   2   3   4

  beam brace1: 6 holes, hole 1 at (0, 0), toward (3, 4), layer 2
  pin low 1 to brace1 1       # A at (0, 0), layers 1 to 2
  pin high 4 to brace1 6      # B at (3, 4), layers 1 to 2

Option 2: one beam, 3 parts
  Slope: 53.1° rising from end to end, 3.1° off
  Shape: a 3-4-5 triangle
  Parts: 1 beam of 6 holes, 2 pins of 2 layers

  4  o───o───o───o──▄B
                   ██
  3  ·   ·   ·   ▄█▀ ·
                ██
  2  ·   ·   ·▄█▀·   ·
             ██
  1  ·   · ▄█▀   ·   ·
          ██
  0  o───A▀──o───o───o
     0   1   2   3   4

  beam brace1: 6 holes, hole 1 at (1, 0), toward (4, 4), layer 2
  pin low 2 to brace1 1       # A at (1, 0), layers 1 to 2
  pin high 5 to brace1 6      # B at (4, 4), layers 1 to 2

Option 3: one beam, 3 parts
  Slope: 53.1° falling from end to end, 76.9° off
  Shape: a 3-4-5 triangle
  Parts: 1 beam of 6 holes, 2 pins of 2 layers

  4  B▄──o───o───o───o
      ██
  3  · ▀█▄   ·   ·   ·
         ██
  2  ·   ·▀█▄·   ·   ·
            ██
  1  ·   ·   ▀█▄ ·   ·
               ██
  0  o───o───o──▀A───o
     0   1   2   3   4

  beam brace1: 6 holes, hole 1 at (3, 0), toward (0, 4), layer 2
  pin low 4 to brace1 1       # A at (3, 0), layers 1 to 2
  pin high 1 to brace1 6      # B at (0, 4), layers 1 to 2

