BILLED ACRES AND WATERED GROUND
Mapping error 10 ft, grid 1 ft, $42.50 an acre.
0 of 0 transfers approved. Areas are in acres.

Paid for                  0.000
Watered                   0.312
Forgiven as slivers       0.289
Paid for but dry          0.000
Unbilled outside parcels  0.000
Unbilled in parcels       0.023
To charge                 $0.98

CHARGES
Parcel  Unbilled  Charge
B          0.009   $0.38
D          0.014   $0.60

UNBILLED PATCHES
Parcel  Acres    East  North  Billed  Fields
B       0.009   710.5  110.5  no      Garden
D       0.014  2112.5  112.5  no      Plot

PARCELS PAYING FOR DRY LAND
None.

DIFFERENCES TOO THIN TO TRUST
None.

SLIVERS FORGIVEN
Field  Parcel  Acres    East  North
Ditch  A       0.136   330.5  304.5
Drain  A       0.135   304.5  334.5
Bed    C       0.016  1462.5  112.5
Plot   D       0.002  2176.5  112.5

ALL PARCELS
Parcel   Paid  Transfers  Right  Patches  Slivers
A       0.000      0.000  0.000    0.000    0.271
B       0.000      0.000  0.000    0.009    0.000
C       0.000      0.000  0.000    0.000    0.016
D       0.000      0.000  0.000    0.014    0.002

FIELDS DIVIDED AMONG PARCELS
Field   Parcel  Acres
Ditch   A       0.136
Drain   A       0.135
Garden  B       0.009
Bed     C       0.016
Plot    D       0.016

FIELDS THAT OVERLAP ON WATERED GROUND
Counted in  Also in  Acres   East  North
Ditch       Drain    0.002  304.5  304.5
