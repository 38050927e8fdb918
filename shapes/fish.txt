..####...#
.#....#.##
#.#....###
.#....#.##
..####...#
