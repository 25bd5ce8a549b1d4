#.##... .#.##.. ..#.##. ...#.## #...#.# ##...#. .##...#

#.##.... .#.##... ..#.##.. ...#.##. ....#.## #....#.# ##....#.
.##....#

###.#.... .###.#... ..###.#.. ...###.#. ....###.# #....###. .#....###
#.#....## ##.#....#

##.##..... .##.##.... ..##.##... ...##.##.. ....##.##. .....##.## #.....##.#
##.....##. .##.....## #.##.....# ###...#... .###...#.. ..###...#. ...###...#
#...###... .#...###.. ..#...###. ...#...### #...#...## ##...#...# #.#.#..#..
.#.#.#..#. ..#.#.#..# #..#.#.#.. .#..#.#.#. ..#..#.#.# #..#..#.#. .#..#..#.#
#.#..#..#. .#.#..#..#

#.####..... .#.####.... ..#.####... ...#.####.. ....#.####. .....#.#### #.....#.###
##.....#.## ###.....#.# ####.....#. .####.....# ###..##.... .###..##... ..###..##..
...###..##. ....###..## #....###..# ##....###.. .##....###. ..##....### #..##....##
##..##....# ###.#..#... .###.#..#.. ..###.#..#. ...###.#..# #...###.#.. .#...###.#.
..#...###.# #..#...###. .#..#...### #.#..#...## ##.#..#...# ##.#.#.#... .##.#.#.#..
..##.#.#.#. ...##.#.#.# #...##.#.#. .#...##.#.# #.#...##.#. .#.#...##.# #.#.#...##.
.#.#.#...## #.#.#.#...# #..##.##... .#..##.##.. ..#..##.##. ...#..##.## #...#..##.#
##...#..##. .##...#..## #.##...#..# ##.##...#.. .##.##...#. ..##.##...# #.##..#.#..
.#.##..#.#. ..#.##..#.# #..#.##..#. .#..#.##..# #.#..#.##.. .#.#..#.##. ..#.#..#.##
#..#.#..#.# ##..#.#..#. .##..#.#..#

####..#..... .####..#.... ..####..#... ...####..#.. ....####..#. .....####..# #.....####..
.#.....####. ..#.....#### #..#.....### ##..#.....## ###..#.....# ##..###..... .##..###....
..##..###... ...##..###.. ....##..###. .....##..### #.....##..## ##.....##..# ###.....##..
.###.....##. ..###.....## #..###.....# #.#.#.##.... .#.#.#.##... ..#.#.#.##.. ...#.#.#.##.
....#.#.#.## #....#.#.#.# ##....#.#.#. .##....#.#.# #.##....#.#. .#.##....#.# #.#.##....#.
.#.#.##....# #..#.###.... .#..#.###... ..#..#.###.. ...#..#.###. ....#..#.### #....#..#.##
##....#..#.# ###....#..#. .###....#..# #.###....#.. .#.###....#. ..#.###....# ##.##...#...
.##.##...#.. ..##.##...#. ...##.##...# #...##.##... .#...##.##.. ..#...##.##. ...#...##.##
#...#...##.# ##...#...##. .##...#...## #.##...#...# #.#..##..#.. .#.#..##..#. ..#.#..##..#
#..#.#..##.. .#..#.#..##. ..#..#.#..## #..#..#.#..# ##..#..#.#.. .##..#..#.#. ..##..#..#.#
#..##..#..#. .#..##..#..#

#.#####...... .#.#####..... ..#.#####.... ...#.#####... ....#.#####.. .....#.#####. ......#.#####
#......#.#### ##......#.### ###......#.## ####......#.# #####......#. .#####......# ###.##..#....
.###.##..#... ..###.##..#.. ...###.##..#. ....###.##..# #....###.##.. .#....###.##. ..#....###.##
#..#....###.# ##..#....###. .##..#....### #.##..#....## ##.##..#....# ##.##.#.#.... .##.##.#.#...
..##.##.#.#.. ...##.##.#.#. ....##.##.#.# #....##.##.#. .#....##.##.# #.#....##.##. .#.#....##.##
#.#.#....##.# ##.#.#....##. .##.#.#....## #.##.#.#....# #.##..###.... .#.##..###... ..#.##..###..
...#.##..###. ....#.##..### #....#.##..## ##....#.##..# ###....#.##.. .###....#.##. ..###....#.##
#..###....#.# ##..###....#. .##..###....# ##...####.... .##...####... ..##...####.. ...##...####.
....##...#### #....##...### ##....##...## ###....##...# ####....##... .####....##.. ..####....##.
...####....## #...####....# ###.#.#..#... .###.#.#..#.. ..###.#.#..#. ...###.#.#..# #...###.#.#..
.#...###.#.#. ..#...###.#.# #..#...###.#. .#..#...###.# #.#..#...###. .#.#..#...### #.#.#..#...##
##.#.#..#...# #.###..#.#... .#.###..#.#.. ..#.###..#.#. ...#.###..#.# #...#.###..#. .#...#.###..#
#.#...#.###.. .#.#...#.###. ..#.#...#.### #..#.#...#.## ##..#.#...#.# ###..#.#...#. .###..#.#...#
##.#.#.#.#... .##.#.#.#.#.. ..##.#.#.#.#. ...##.#.#.#.# #...##.#.#.#. .#...##.#.#.# #.#...##.#.#.
.#.#...##.#.# #.#.#...##.#. .#.#.#...##.# #.#.#.#...##. .#.#.#.#...## #.#.#.#.#...# #..###..##...
.#..###..##.. ..#..###..##. ...#..###..## #...#..###..# ##...#..###.. .##...#..###. ..##...#..###
#..##...#..## ##..##...#..# ###..##...#.. .###..##...#. ..###..##...# #.#..#.###... .#.#..#.###..
..#.#..#.###. ...#.#..#.### #...#.#..#.## ##...#.#..#.# ###...#.#..#. .###...#.#..# #.###...#.#..
.#.###...#.#. ..#.###...#.# #..#.###...#. .#..#.###...# #.#.##.#..#.. .#.#.##.#..#. ..#.#.##.#..#
#..#.#.##.#.. .#..#.#.##.#. ..#..#.#.##.# #..#..#.#.##. .#..#..#.#.## #.#..#..#.#.# ##.#..#..#.#.
.##.#..#..#.# #.##.#..#..#. .#.##.#..#..# ##.#..##..#.. .##.#..##..#. ..##.#..##..# #..##.#..##..
.#..##.#..##. ..#..##.#..## #..#..##.#..#
