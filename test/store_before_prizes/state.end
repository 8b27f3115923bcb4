
3383311618 27953 54 2 5127
