
3603243992 3065 6 2 1979
