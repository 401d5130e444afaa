BILLED ACRES AND WATERED GROUND
Mapping error 10 ft, grid 1 ft, $42.50 an acre.
0 of 0 transfers approved. Areas are in acres.
Farm charges under $10.00 are gathered.

Paid for                   15.380
Watered                    20.000
Forgiven as slivers         0.000
Paid for but dry            0.000
Unbilled outside parcels    0.000
Unbilled in parcels         4.620
To charge                 $196.35

FARMS
Farm   Right  Patches  Slivers  Over right  Margin   Charge  Finding
Home  15.380   20.000    0.000      +4.620   1.489  $196.35  unbilled

CHARGES
Parcel  Unbilled   Charge  Farm
B          4.620  $196.35  Home

UNBILLED PATCHES
Parcel       Acres    East  North  Billed  Fields
A, B, C, D  20.000  1320.5  165.5  partly  Hay

PARCELS PAYING FOR DRY LAND
None.

DIFFERENCES TOO THIN TO TRUST
None.

SLIVERS FORGIVEN
None.

ALL PARCELS
Parcel   Paid  Transfers  Right  Patches  Slivers  Farm
A       4.900      0.000  4.900    5.000    0.000  Home
B       0.000      0.000  0.000    5.000    0.000  Home
C       4.980      0.000  4.980    5.000    0.000  Home
D       5.500      0.000  5.500    5.000    0.000  Home

FIELDS DIVIDED AMONG PARCELS
Field  Parcel  Acres
Hay    A       5.000
Hay    B       5.000
Hay    C       5.000
Hay    D       5.000
