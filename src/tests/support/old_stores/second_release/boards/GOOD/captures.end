
1626820323 104 2 1 15
