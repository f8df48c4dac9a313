floor
============
=...........
=...........
end

booth Acme;    3x2; open 2
booth Globex;  3x2; open 1; 2 from Acme
booth Initech; 2x2; open 1
booth Hooli;   2x2; open 4
