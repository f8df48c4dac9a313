# A small trade fair. One square is a meter across.
smallest 2x2

floor
.........##.........
.........##.........
====================
=.......=....=.....=
=.......=....=.....=
=...#...=....=.....=
=.......======.....=
=.......=....=..#..=
=.......=....=.....=
====================
end

booth Acme;      4x3; open 4; at J4:M6
booth Globex;    3x3; open 2; 4 from Acme
booth Initech;   5x2; open 3
booth Umbrella;  3x2; open 1
booth Hooli;     4x4; open 4
booth Stark;     4x2; open 2+
booth Wayne;     3x2; open 1; 8 from Umbrella
booth Tyrell;    2x2; open 1; 12 from Acme
booth Wonka;     4x3; open 4
