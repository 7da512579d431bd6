
701182916 105 2 1 15
