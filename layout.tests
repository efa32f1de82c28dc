expect edges_of([3, 0, 7], 10) == [0, 3, 3, 10, 10]
