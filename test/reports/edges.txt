BILLED ACRES AND WATERED GROUND
Mapping error 0 ft, grid 66 ft, $42.50 an acre.
0 of 0 transfers approved. Areas are in acres.

Paid for                   0.000
Watered                    0.900
Forgiven as slivers        0.000
Paid for but dry           0.000
Unbilled outside parcels   0.100
Unbilled in parcels        0.800
To charge                 $34.00

CHARGES
Parcel  Unbilled  Charge
A          0.600  $25.50
B          0.200   $8.50

UNBILLED PATCHES
Parcel       Acres  East  North  Billed  Fields
A            0.200   297     99  no      Hay
A            0.400   165    297  no      Pivot
B            0.200   363     99  no      Hay
(no parcel)  0.100   165    363  no      Pivot

PARCELS PAYING FOR DRY LAND
None.

DIFFERENCES TOO THIN TO TRUST
None.

SLIVERS FORGIVEN
None.

ALL PARCELS
Parcel   Paid  Transfers  Right  Patches  Slivers
A       0.000      0.000  0.000    0.600    0.000
B       0.000      0.000  0.000    0.200    0.000

FIELDS DIVIDED AMONG PARCELS
Field  Parcel       Acres
Hay    A            0.200
Hay    B            0.200
Pivot  A            0.400
Pivot  (no parcel)  0.100
