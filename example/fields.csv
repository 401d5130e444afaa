field,outline
Big pivot,"CIRCLE (1316 1320, 1322)"
Alfalfa,"POLYGON ((2640 0, 3966 0, 3966 1980, 2640 1980, 2640 0))"
New pivot,"CIRCLE (5100 2000, 400)"
