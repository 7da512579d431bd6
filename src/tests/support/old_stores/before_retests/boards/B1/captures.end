
3201524539 119 2 1 15
