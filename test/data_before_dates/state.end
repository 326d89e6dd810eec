
1069995277 7160 18 2 3981
