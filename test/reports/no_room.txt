BILLED ACRES AND WATERED GROUND
Mapping error 10 ft, grid 1 ft, $42.50 an acre.
0 of 0 transfers approved. Areas are in acres.
Farm charges under $10.00 are gathered, except 3 with no room.

Paid for                   24.700
Watered                    35.000
Forgiven as slivers         0.000
Paid for but dry            0.000
Unbilled outside parcels    0.000
Unbilled in parcels        10.300
To charge                 $437.76

FARMS
Farm    Right  Patches  Slivers  Over right  Margin   Charge  Finding
Home    9.850   15.000    0.000      +5.150   1.156  $218.88  unbilled
Creek  14.850   20.000    0.000      +5.150   1.489  $218.88  unbilled

CHARGES
Parcel  Unbilled   Charge  Farm
A          0.100    $4.25  Home
B          5.000  $212.50  Home
C          0.050    $2.13  Home
D          4.956  $210.63  Creek
F          0.194    $8.25  Creek

UNBILLED PATCHES
Parcel       Acres    East  North  Billed  Fields
A, B, C     15.000   990.5  165.5  partly  Hay
D, E, F, G  20.000  1320.5  825.5  partly  Corn

PARCELS PAYING FOR DRY LAND
None.

DIFFERENCES TOO THIN TO TRUST
None.

SLIVERS FORGIVEN
None.

ALL PARCELS
Parcel   Paid  Transfers  Right  Patches  Slivers  Farm
A       4.900      0.000  4.900    5.000    0.000  Home
B       0.000      0.000  0.000    5.000    0.000  Home
C       4.950      0.000  4.950    5.000    0.000  Home
D       0.000      0.000  0.000    5.000    0.000  Creek
E       4.900      0.000  4.900    5.000    0.000  Creek
F       4.800      0.000  4.800    5.000    0.000  Creek
G       5.150      0.000  5.150    5.000    0.000  Creek

FIELDS DIVIDED AMONG PARCELS
Field  Parcel  Acres
Hay    A       5.000
Hay    B       5.000
Hay    C       5.000
Corn   D       5.000
Corn   E       5.000
Corn   F       5.000
Corn   G       5.000
