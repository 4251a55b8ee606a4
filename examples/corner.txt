# A mast that stands on a base, and swings until it's braced.
beam base: 11 holes, hole 1 at (0, 0), toward (10, 0), layer 1
beam mast: 9 holes, hole 1 at (0, 0), toward (0, 8), layer 2
pin base 1 to mast 1

spare 2 beams of 7 holes
spare 1 beam of 5 holes
spare 6 pins of 2 layers
spare 2 pins of 3 layers
