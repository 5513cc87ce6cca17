
4001604133 2475 11 2 1711
