BILLED ACRES AND WATERED GROUND
Mapping error 10 ft, grid 1 ft, $42.50 an acre.
0 of 0 transfers approved. Areas are in acres.
Farm charges under $2,500.00 are gathered.

Paid for                   37.520
Watered                    40.100
Forgiven as slivers         0.000
Paid for but dry            4.020
Unbilled outside parcels    0.000
Unbilled in parcels         6.600
To charge                 $280.50

FARMS
Farm        Right  Patches  Slivers  Over right  Margin   Charge  Finding
Home       11.500   15.000    0.000      +3.500   1.156  $148.75  unbilled
Next door  12.000   15.000    0.000      +3.000   1.156  $127.50  unbilled
Creek      14.020   10.000    0.000      -4.020   0.843    $0.00  dry

CHARGES
Parcel  Unbilled   Charge  Farm
B          3.500  $148.75  Home
D          3.000  $127.50  Next door
L          0.100    $4.25

UNBILLED PATCHES
Parcel    Acres   East   North  Billed  Fields
A, B, C  15.000  990.5   165.5  partly  Hay
D, E, F  15.000  990.5   825.5  partly  Corn
L         0.100  133.5  1433.5  no      Garden

PARCELS PAYING FOR DRY LAND
Parcel    Dry  Farm
G       4.000  Creek
H       0.020  Creek

DIFFERENCES TOO THIN TO TRUST
None.

SLIVERS FORGIVEN
None.

ALL PARCELS
Parcel   Paid  Transfers  Right  Patches  Slivers  Farm
A       3.000      0.000  3.000    5.000    0.000  Home
B       0.000      0.000  0.000    5.000    0.000  Home
C       8.500      0.000  8.500    5.000    0.000  Home
D       1.000      0.000  1.000    5.000    0.000  Next door
E       4.000      0.000  4.000    5.000    0.000  Next door
F       7.000      0.000  7.000    5.000    0.000  Next door
L       0.000      0.000  0.000    0.100    0.000
G       9.000      0.000  9.000    5.000    0.000  Creek
H       5.020      0.000  5.020    5.000    0.000  Creek

FIELDS DIVIDED AMONG PARCELS
Field   Parcel  Acres
Hay     A       5.000
Hay     B       5.000
Hay     C       5.000
Corn    D       5.000
Corn    E       5.000
Corn    F       5.000
Garden  L       0.100
Beans   G       5.000
Beans   H       5.000
