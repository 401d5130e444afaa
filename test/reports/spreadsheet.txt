BILLED ACRES AND WATERED GROUND
Mapping error 10 ft, grid 1 ft, $42.50 an acre.
2 of 3 transfers approved. Areas are in acres.

Paid for                    9.000
Watered                    12.885
Forgiven as slivers         0.000
Paid for but dry            1.750
Unbilled outside parcels    0.000
Unbilled in parcels         5.635
To charge                 $239.49

CHARGES
Parcel  Unbilled   Charge
B          4.250  $180.63
C          1.385   $58.86

UNBILLED PATCHES
Parcel  Acres    East  North  Billed  Fields
B       5.000   990.5  165.5  partly  Hay
C       2.885  1650.5  330.5  partly  Pivot

PARCELS PAYING FOR DRY LAND
Parcel    Dry
A 1     1.750

DIFFERENCES TOO THIN TO TRUST
None.

SLIVERS FORGIVEN
None.

ALL PARCELS
Parcel   Paid  Transfers  Right  Patches  Slivers
A 1     9.000     -2.250  6.750    5.000    0.000
B       0.000     +0.750  0.750    5.000    0.000
C       0.000     +1.500  1.500    2.885    0.000

FIELDS DIVIDED AMONG PARCELS
Field  Parcel  Acres
Hay    A 1     5.000
Hay    B       5.000
Pivot  C       2.885
