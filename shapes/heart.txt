.###.###.
#########
#########
.#######.
..#####..
...###...
....#....
