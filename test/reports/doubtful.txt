BILLED ACRES AND WATERED GROUND
Mapping error 10 ft, grid 1 ft, $42.50 an acre.
0 of 0 transfers approved. Areas are in acres.

Paid for                  13.900
Watered                   14.230
Forgiven as slivers        0.000
Paid for but dry           0.000
Unbilled outside parcels   0.000
Unbilled in parcels        0.000
To charge                  $0.00

FARMS
Farm  Right  Patches  Slivers  Over right  Margin  Charge  Finding
Home  9.000    9.230    0.000      +0.230   0.712   $0.00  too thin

CHARGES
None.

UNBILLED PATCHES
Parcel  Acres    East  North  Billed    Fields
B, C    0.230  1320.5  150.5  doubtful  Lawn

PARCELS PAYING FOR DRY LAND
None.

DIFFERENCES TOO THIN TO TRUST
Parcel  Over right  Margin
L           +0.100   0.489

SLIVERS FORGIVEN
None.

ALL PARCELS
Parcel   Paid  Transfers  Right  Patches  Slivers  Farm
A       9.000      0.000  9.000    9.000    0.000  Home
B       0.000      0.000  0.000    0.115    0.000  Home
C       0.000      0.000  0.000    0.115    0.000  Home
L       4.900      0.000  4.900    5.000    0.000

FIELDS DIVIDED AMONG PARCELS
Field  Parcel  Acres
Hay    A       9.000
Lawn   B       0.115
Lawn   C       0.115
Corn   L       5.000
