
3780244042 7268 12 2 5208
