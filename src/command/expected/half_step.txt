Braces from low to high, for a slope of 50.0° falling
o is a hole, * a pin of the frame, █ the brace, and A to D its pins.

Option 1: one beam, 3 parts
  Slope: 53.1° falling from end to end, 3.1° off
  Shape: a 1.5-2-2.5 triangle
  Parts: 1 beam of 6 half-step holes, 2 pins of 2 layers

   1  · B▄──o───o ·
         ██
   0  ·   ▀█▄ ·   ·
            ██
  -1  o───o──▀A───o
      -2  -1  0   1

  beam brace1: 6 half-step holes, hole 1 at (0, -1), toward (-1.5, 1), layer 2
  pin low 3 to brace1 1       # A at (0, -1), layers 1 to 2
  pin high 1 to brace1 6      # B at (-1.5, 1), layers 2 to 3

