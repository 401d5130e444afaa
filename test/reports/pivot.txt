BILLED ACRES AND WATERED GROUND
Mapping error 10 ft, grid 5 ft, $42.50 an acre.
0 of 0 transfers approved. Areas are in acres.

Paid for                  125.700
Watered                   126.462
Forgiven as slivers         0.060
Paid for but dry            0.000
Unbilled outside parcels    0.000
Unbilled in parcels         0.000
To charge                   $0.00

FARMS
Farm    Right  Patches  Slivers  Over right  Margin  Charge  Finding
Home  125.700  126.404    0.000      +0.704   3.616   $0.00  too thin

CHARGES
None.

UNBILLED PATCHES
None.

PARCELS PAYING FOR DRY LAND
None.

DIFFERENCES TOO THIN TO TRUST
None.

SLIVERS FORGIVEN
Field  Parcel       Acres  East   North
Pivot  (no parcel)  0.060  -2.5  1322.5

ALL PARCELS
Parcel    Paid  Transfers   Right  Patches  Slivers  Farm
A       40.000      0.000  40.000   31.601    0.000  Home
B       40.000      0.000  40.000   31.601    0.000  Home
C       40.000      0.000  40.000   31.601    0.000  Home
D        5.700      0.000   5.700   31.601    0.000  Home

FIELDS DIVIDED AMONG PARCELS
Field  Parcel        Acres
Pivot  A            31.601
Pivot  B            31.601
Pivot  C            31.601
Pivot  D            31.601
Pivot  (no parcel)   0.060
