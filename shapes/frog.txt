.##...##.
.#######.
##.###.##
#.......#
.#######.
..#...#..
###...###
