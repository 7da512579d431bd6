
502448965 89 3 1 15

