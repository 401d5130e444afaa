BILLED ACRES AND WATERED GROUND
Mapping error 50 ft, grid 1 ft, $42.50 an acre.
0 of 0 transfers approved. Areas are in acres.

Paid for                  10.000
Watered                   12.913
Forgiven as slivers        2.913
Paid for but dry           0.000
Unbilled outside parcels   0.000
Unbilled in parcels        0.000
To charge                  $0.00

CHARGES
None.

UNBILLED PATCHES
None.

PARCELS PAYING FOR DRY LAND
None.

DIFFERENCES TOO THIN TO TRUST
None.

SLIVERS FORGIVEN
Field  Parcel       Acres   East  North
Hay    Next         1.410  682.5  352.5
Hay    (no parcel)  1.503  -22.5  330.5

ALL PARCELS
Parcel    Paid  Transfers   Right  Patches  Slivers
Paid    10.000      0.000  10.000   10.000    0.000
Next     0.000      0.000   0.000    0.000    1.410

FIELDS DIVIDED AMONG PARCELS
Field  Parcel        Acres
Hay    Paid         10.000
Hay    Next          1.410
Hay    (no parcel)   1.503
