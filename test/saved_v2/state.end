
4211178080 2300 9 2 1848
