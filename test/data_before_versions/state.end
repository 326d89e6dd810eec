
1715632525 8308 22 2 4276
