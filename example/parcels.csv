parcel,paid_acres,outline
Alder,125.66,"POLYGON ((0 0, 2640 0, 2640 2640, 0 2640, 0 0))"
Birch,20,"POLYGON ((2640 0, 3960 0, 3960 1353, 2640 1353, 2640 0))"
Cedar,39,"POLYGON ((2640 1320, 3960 1320, 3960 2640, 2640 2640, 2640 1320))"
Dogwood,0,"POLYGON ((3960 0, 5280 0, 5280 2640, 3960 2640, 3960 0))"
