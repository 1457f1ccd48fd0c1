
345041548 23133 42 2 5201
