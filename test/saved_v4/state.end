
2158508574 4958 13 2 2231
