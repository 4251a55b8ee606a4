# Two posts that swing on a base.
beam base: 15 holes, hole 1 at (0, 0), toward (14, 0), layer 2
beam left: 9 holes, hole 1 at (0, 0), toward (0, 8), layer 3
beam right: 9 holes, hole 1 at (14, 0), toward (14, 8), layer 3
pin base 1 to left 1
pin base 15 to right 1

spare 1 beam of 11 holes
spare 1 beam of 7 holes
spare 3 pins of 2 layers
spare 2 pins of 3 layers
