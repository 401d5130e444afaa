BILLED ACRES AND WATERED GROUND
Mapping error 10 ft, grid 1 ft, $42.50 an acre.
0 of 0 transfers approved. Areas are in acres.

Paid for                  0.000
Watered                   0.542
Forgiven as slivers       0.536
Paid for but dry          0.000
Unbilled outside parcels  0.000
Unbilled in parcels       0.006
To charge                 $0.26

FARMS
Farm  Right  Patches  Slivers  Over right  Margin  Charge  Finding
Home  0.000    0.000    0.271       0.000   0.000   $0.00  balanced

CHARGES
Parcel  Unbilled  Charge  Farm
Lot        0.006   $0.26

UNBILLED PATCHES
Parcel  Acres   East  North  Billed  Fields
Lot     0.006  304.5  304.5  no      Ditches

PARCELS PAYING FOR DRY LAND
None.

DIFFERENCES TOO THIN TO TRUST
None.

SLIVERS FORGIVEN
Field    Parcel  Acres    East  North
Ditches  A       0.265   304.5  330.5
Drains   Yard    0.006  1624.5  304.5
Drains   B       0.265  1624.5  330.5

ALL PARCELS
Parcel   Paid  Transfers  Right  Patches  Slivers  Farm
Lot     0.000      0.000  0.000    0.006    0.000
Yard    0.000      0.000  0.000    0.000    0.006  Home
A       0.000      0.000  0.000    0.000    0.265
B       0.000      0.000  0.000    0.000    0.265  Home

FIELDS DIVIDED AMONG PARCELS
Field    Parcel  Acres
Ditches  Lot     0.006
Ditches  A       0.265
Drains   Yard    0.006
Drains   B       0.265
