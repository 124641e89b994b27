# A multiply takes one cycle longer.
multiply_cycles = 5
