BILLED ACRES AND WATERED GROUND
Mapping error 10 ft, grid 1 ft, $42.50 an acre.
0 of 0 transfers approved. Areas are in acres.

Paid for                    0.000
Watered                     8.485
Forgiven as slivers         0.000
Paid for but dry            0.000
Unbilled outside parcels    0.000
Unbilled in parcels         8.485
To charge                 $360.62

CHARGES
Parcel  Unbilled   Charge
A          2.500  $106.25
B          2.270   $96.48
C          2.041   $86.74
D          1.674   $71.15

UNBILLED PATCHES
Parcel  Acres    East  North  Billed  Fields
A       2.500   265.5  265.5  no      Loop
B       2.270   965.5  257.5  no      Keyhole
C       2.041  1690.5  257.5  no      Ponds
D       1.286  2125.5  265.5  no      Island
D       0.388  2265.5  265.5  no      Island

PARCELS PAYING FOR DRY LAND
None.

DIFFERENCES TOO THIN TO TRUST
None.

SLIVERS FORGIVEN
None.

ALL PARCELS
Parcel   Paid  Transfers  Right  Patches  Slivers
A       0.000      0.000  0.000    2.500    0.000
B       0.000      0.000  0.000    2.270    0.000
C       0.000      0.000  0.000    2.041    0.000
D       0.000      0.000  0.000    1.674    0.000

FIELDS DIVIDED AMONG PARCELS
Field    Parcel  Acres
Loop     A       2.500
Keyhole  B       2.270
Ponds    C       2.041
Island   D       1.674
