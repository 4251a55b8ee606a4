# A corner, with no pins of 2 layers left. It can be braced with --long-pins.
beam base: 11 holes, hole 1 at (0, 0), toward (10, 0), layer 1
beam mast: 9 holes, hole 1 at (0, 0), toward (0, 8), layer 2
pin base 1 to mast 1

spare 1 beam of 7 holes
spare 2 pins of 3 layers
