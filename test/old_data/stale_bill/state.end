
3736224241 11519 23 2 4633
