
4276669610 12322 20 2 5146
