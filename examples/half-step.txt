# Two rails whose holes are half a step out, with a post in the way on layer 2.
beam low: 9 holes, hole 1 at (0, 0), toward (8, 0), layer 1
beam high: 9 holes, hole 1 at (0.5, 6), toward (8.5, 6), layer 1
beam post: 4 holes, hole 1 at (4, 0), toward (4, 3), layer 2
pin low 5 to post 1

spare 1 beam of 16 half-step holes
spare 2 beams of 6 holes
spare 4 pins of 2 layers
spare 2 pins of 3 layers
