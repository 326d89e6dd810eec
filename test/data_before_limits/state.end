
356950275 6497 15 2 4038
