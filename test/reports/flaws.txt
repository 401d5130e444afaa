BILLED ACRES AND WATERED GROUND
Mapping error 0 ft, grid 66 ft, $42.50 an acre.
0 of 0 transfers approved. Areas are in acres.

Paid for                   4.400
Watered                    4.800
Forgiven as slivers        0.000
Paid for but dry           0.600
Unbilled outside parcels   0.000
Unbilled in parcels        1.000
To charge                 $42.50

CHARGES
Parcel  Unbilled  Charge
A          1.000  $42.50

UNBILLED PATCHES
Parcel  Acres  East  North  Billed  Fields
A       3.000    33    363  partly  Hay, Ditch

PARCELS PAYING FOR DRY LAND
Parcel    Dry
B       0.500
Well    0.100

DIFFERENCES TOO THIN TO TRUST
None.

SLIVERS FORGIVEN
None.

ALL PARCELS
Parcel   Paid  Transfers  Right  Patches  Slivers
A       2.000      0.000  2.000    3.000    0.000
B       2.300      0.000  2.300    1.800    0.000
Well    0.100      0.000  0.100    0.000    0.000

FIELDS DIVIDED AMONG PARCELS
Field  Parcel  Acres
Hay    A       2.200
Hay    B       1.800
Ditch  A       0.800

PARCELS THAT OVERLAP ON WATERED GROUND
Counted in  Also in  Acres  East  North
A           B        0.200   693     99

PARCELS TOO SMALL TO HOLD A GRID CELL
Name
Well

FIELDS THAT OVERLAP ON WATERED GROUND
Counted in  Also in  Acres  East  North
Hay         Ditch    0.200    33     99

FIELDS TOO SMALL TO HOLD A GRID CELL
Name
Speck
