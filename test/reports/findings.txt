BILLED ACRES AND WATERED GROUND
Mapping error 10 ft, grid 1 ft, $42.50 an acre.
0 of 0 transfers approved. Areas are in acres.

Paid for                  21.100
Watered                   16.000
Forgiven as slivers        0.000
Paid for but dry           6.000
Unbilled outside parcels   0.000
Unbilled in parcels        1.000
To charge                 $42.50

FARMS
Farm    Right  Patches  Slivers  Over right  Margin  Charge  Finding
Swap    2.500    2.500    0.000       0.000   0.000   $0.00  balanced
Home   16.000   10.000    0.000      -6.000   0.843   $0.00  dry
Squat   0.000    1.000    0.000      +1.000   0.000  $42.50  unbilled
H       2.600    2.500    0.000      -0.100   0.343   $0.00  too thin

CHARGES
Parcel  Unbilled  Charge  Farm
D          0.500  $21.25  Squat
E          0.500  $21.25  Squat

UNBILLED PATCHES
Parcel  Acres   East   North  Billed  Fields
D, E    1.000  660.5  1499.5  no      Corn

PARCELS PAYING FOR DRY LAND
Parcel    Dry  Farm
A       5.294  Home
B       0.706  Home

DIFFERENCES TOO THIN TO TRUST
None.

SLIVERS FORGIVEN
None.

ALL PARCELS
Parcel    Paid  Transfers   Right  Patches  Slivers  Farm
A       10.000      0.000  10.000    2.500    0.000  Home
B        6.000      0.000   6.000    5.000    0.000  Home
C        0.000      0.000   0.000    2.500    0.000  Home
D        0.000      0.000   0.000    0.500    0.000  Squat
E        0.000      0.000   0.000    0.500    0.000  Squat
F        2.500      0.000   2.500    0.000    0.000  Swap
G        0.000      0.000   0.000    2.500    0.000  Swap
H        2.600      0.000   2.600    2.500    0.000  H

FIELDS DIVIDED AMONG PARCELS
Field  Parcel  Acres
Hay    A       2.500
Hay    B       5.000
Hay    C       2.500
Corn   D       0.500
Corn   E       0.500
Beans  G       2.500
Mint   H       2.500
