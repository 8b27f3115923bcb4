
2374148355 15084 27 2 5317
