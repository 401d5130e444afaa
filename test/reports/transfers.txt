BILLED ACRES AND WATERED GROUND
Mapping error 10 ft, grid 1 ft, $42.50 an acre.
3 of 4 transfers approved. Areas are in acres.

Paid for                   12.000
Watered                    15.000
Forgiven as slivers         0.000
Paid for but dry            2.000
Unbilled outside parcels    0.000
Unbilled in parcels         5.000
To charge                 $212.50

FARMS
Farm  Right  Patches  Slivers  Over right  Margin   Charge  Finding
East  4.750    9.750    0.000      +5.000   0.806  $212.50  unbilled
West  5.250    5.250    0.000       0.000   0.000    $0.00  balanced

CHARGES
Parcel  Unbilled   Charge  Farm
B          3.000  $127.50  East
C          2.000   $85.00  East

UNBILLED PATCHES
Parcel  Acres    East  North  Billed  Fields
B, C    9.750  1336.5  165.5  partly  Hay

PARCELS PAYING FOR DRY LAND
Parcel    Dry  Farm
D       2.000

DIFFERENCES TOO THIN TO TRUST
None.

SLIVERS FORGIVEN
None.

ALL PARCELS
Parcel   Paid  Transfers  Right  Patches  Slivers  Farm
A       5.000     +0.250  5.250    5.250    0.000  West
B       3.000     -1.250  1.750    4.750    0.000  East
C       0.000     +3.000  3.000    5.000    0.000  East
D       4.000     -2.000  2.000    0.000    0.000

FIELDS DIVIDED AMONG PARCELS
Field  Parcel  Acres
Hay    A       5.250
Hay    B       4.750
Hay    C       5.000

PARCELS THAT OVERLAP ON WATERED GROUND
Counted in  Also in  Acres   East  North
A           B        0.250  676.5  165.5
