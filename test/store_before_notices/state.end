
3062530140 25081 50 2 4979
