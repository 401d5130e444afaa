BILLED ACRES AND WATERED GROUND
Mapping error 2 ft, grid 1 ft, $42.50 an acre.
0 of 0 transfers approved. Areas are in acres.

Paid for                  0.000
Watered                   0.001
Forgiven as slivers       0.000
Paid for but dry          0.000
Unbilled outside parcels  0.000
Unbilled in parcels       0.000
To charge                 $0.00

FARMS
Farm  Right  Patches  Slivers  Over right  Margin  Charge  Finding
Home  0.000    0.000    0.000       0.000   0.000   $0.00  balanced

CHARGES
None.

UNBILLED PATCHES
Parcel       Acres    East  North  Billed  Fields
A            0.000    12.5   12.5  no      Bed
B, C         0.000  1320.5   12.5  no      Border
(no parcel)  0.000   -17.5   12.5  no      Verge

PARCELS PAYING FOR DRY LAND
None.

DIFFERENCES TOO THIN TO TRUST
None.

SLIVERS FORGIVEN
None.

ALL PARCELS
Parcel   Paid  Transfers  Right  Patches  Slivers  Farm
A       0.000      0.000  0.000    0.000    0.000
B       0.000      0.000  0.000    0.000    0.000  Home
C       0.000      0.000  0.000    0.000    0.000  Home

FIELDS DIVIDED AMONG PARCELS
Field   Parcel       Acres
Bed     A            0.000
Border  B            0.000
Border  C            0.000
Verge   (no parcel)  0.000
