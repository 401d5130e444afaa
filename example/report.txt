BILLED ACRES AND WATERED GROUND
Mapping error 10 ft, grid 1 ft, $42.50 an acre.
1 of 2 transfers approved. Areas are in acres.

Paid for                  184.660
Watered                   197.858
Forgiven as slivers         0.305
Paid for but dry            7.500
Unbilled outside parcels    2.579
Unbilled in parcels        17.460
To charge                 $742.05

CHARGES
Parcel   Unbilled   Charge
Birch       8.500  $361.25
Dogwood     8.960  $380.80

UNBILLED PATCHES
Parcel        Acres    East   North  Billed  Fields
Birch        41.000  3300.5   676.5  partly  Alfalfa
Dogwood       8.960  4990.5  2000.5  no      New pivot
(no parcel)   2.579  5390.5  2000.5  no      New pivot

PARCELS PAYING FOR DRY LAND
Parcel    Dry
Cedar   7.500

DIFFERENCES TOO THIN TO TRUST
Parcel  Over right  Margin
Alder       +0.354   2.260

SLIVERS FORGIVEN
Field      Parcel       Acres    East   North
Big pivot  (no parcel)  0.032    -2.5  1320.5
Alfalfa    Dogwood      0.273  3963.5   990.5

ALL PARCELS
Parcel      Paid  Transfers    Right  Patches  Slivers
Alder    125.660      0.000  125.660  126.014    0.000
Birch     20.000    +12.500   32.500   41.000    0.000
Cedar     39.000    -12.500   26.500   19.000    0.000
Dogwood    0.000      0.000    0.000    8.960    0.273

FIELDS DIVIDED AMONG PARCELS
Field      Parcel         Acres
Big pivot  Alder        126.014
Big pivot  (no parcel)    0.032
Alfalfa    Birch         41.000
Alfalfa    Cedar         19.000
Alfalfa    Dogwood        0.273
New pivot  Dogwood        8.960
New pivot  (no parcel)    2.579

PARCELS THAT OVERLAP ON WATERED GROUND
Counted in  Also in  Acres    East   North
Birch       Cedar    1.000  3300.5  1336.5
