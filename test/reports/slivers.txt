BILLED ACRES AND WATERED GROUND
Mapping error 10 ft, grid 1 ft, $42.50 an acre.
0 of 0 transfers approved. Areas are in acres.

Paid for                    5.000
Watered                    10.367
Forgiven as slivers         0.245
Paid for but dry            0.000
Unbilled outside parcels    0.000
Unbilled in parcels         5.121
To charge                 $217.64

FARMS
Farm       Right  Patches  Slivers  Over right  Margin   Charge  Finding
Home       5.000   10.121    0.000      +5.121   0.660  $217.64  unbilled
Next door  0.000    0.000    0.121       0.000   0.000    $0.00  balanced

CHARGES
Parcel  Unbilled   Charge  Farm
A          5.000  $212.50  Home
B          0.121    $5.14  Home

UNBILLED PATCHES
Parcel   Acres   East  North  Billed  Fields
A, B    10.121  334.5  330.5  partly  Hay

PARCELS PAYING FOR DRY LAND
None.

DIFFERENCES TOO THIN TO TRUST
None.

SLIVERS FORGIVEN
Field  Parcel       Acres   East  North
Hay    C            0.121   -3.5  330.5
Hay    D            0.121  330.5  664.5
Hay    (no parcel)  0.003   -3.5  664.5

ALL PARCELS
Parcel   Paid  Transfers  Right  Patches  Slivers  Farm
A       5.000      0.000  5.000   10.000    0.000  Home
B       0.000      0.000  0.000    0.121    0.000  Home
C       0.000      0.000  0.000    0.000    0.121  Next door
D       0.000      0.000  0.000    0.000    0.121

FIELDS DIVIDED AMONG PARCELS
Field  Parcel        Acres
Hay    A            10.000
Hay    B             0.121
Hay    C             0.121
Hay    D             0.121
Hay    (no parcel)   0.003
