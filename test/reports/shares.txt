BILLED ACRES AND WATERED GROUND
Mapping error 10 ft, grid 1 ft, $42.50 an acre.
0 of 0 transfers approved. Areas are in acres.

Paid for                    7.499
Watered                    16.000
Forgiven as slivers         0.000
Paid for but dry            0.000
Unbilled outside parcels    0.000
Unbilled in parcels         8.501
To charge                 $361.29

FARMS
Farm  Right  Patches  Slivers  Over right  Margin   Charge  Finding
Home  7.499   15.000    0.000      +7.501   1.156  $318.79  unbilled

CHARGES
Parcel  Unbilled   Charge  Farm
A          3.001  $127.54  Home
L          1.000   $42.50
B          3.000  $127.50  Home
C          1.500   $63.75  Home

UNBILLED PATCHES
Parcel    Acres    East  North  Billed  Fields
A, B, C  15.000   990.5  165.5  partly  Hay
L         1.000  2810.5   99.5  no      Garden

PARCELS PAYING FOR DRY LAND
None.

DIFFERENCES TOO THIN TO TRUST
None.

SLIVERS FORGIVEN
None.

ALL PARCELS
Parcel   Paid  Transfers  Right  Patches  Slivers  Farm
A       0.000      0.000  0.000    5.000    0.000  Home
L       0.000      0.000  0.000    1.000    0.000
B       0.000      0.000  0.000    5.000    0.000  Home
C       2.500      0.000  2.500    5.000    0.000  Home
D       4.999      0.000  4.999    0.000    0.000  Home

FIELDS DIVIDED AMONG PARCELS
Field   Parcel  Acres
Hay     A       5.000
Hay     B       5.000
Hay     C       5.000
Garden  L       1.000
