BILLED ACRES AND WATERED GROUND
Mapping error 10 ft, grid 1 ft, $42.50 an acre.
0 of 0 transfers approved. Areas are in acres.

Paid for                    7.000
Watered                    11.603
Forgiven as slivers         0.000
Paid for but dry            0.000
Unbilled outside parcels    0.361
Unbilled in parcels         4.142
To charge                 $176.04

FARMS
Farm   Right  Patches  Slivers  Over right  Margin  Charge  Finding
Squat  0.000    0.361    0.000      +0.361   0.000  $15.34  unbilled
Creek  5.000    5.100    0.000      +0.100   0.544   $0.00  too thin
Home   1.000    3.181    0.000      +2.181   0.442  $92.70  unbilled

CHARGES
Parcel  Unbilled  Charge  Farm
L          0.100   $4.25
B          1.807  $76.80  Home
C          0.374  $15.90  Home
M          1.500  $63.75
F          0.361  $15.34  Squat

UNBILLED PATCHES
Parcel       Acres    East   North  Billed    Fields
B, C         3.182  1750.5   199.5  partly    Hay
L            0.100   733.5   133.5  no        Garden
E            0.100  1433.5   833.5  doubtful  Lawn
M            2.500   965.5   965.5  partly    Mint
F            0.361  2590.5  1000.5  no        Stray
(no parcel)  0.361  2690.5  1000.5  no        Stray

PARCELS PAYING FOR DRY LAND
None.

DIFFERENCES TOO THIN TO TRUST
None.

SLIVERS FORGIVEN
None.

ALL PARCELS
Parcel   Paid  Transfers  Right  Patches  Slivers  Farm
A       1.000      0.000  1.000    0.000    0.000  Home
L       0.000      0.000  0.000    0.100    0.000
B       0.000      0.000  0.000    2.636    0.000  Home
C       0.000      0.000  0.000    0.545    0.000  Home
D       5.000      0.000  5.000    5.000    0.000  Creek
M       1.000      0.000  1.000    2.500    0.000
E       0.000      0.000  0.000    0.100    0.000  Creek
F       0.000      0.000  0.000    0.361    0.000  Squat

FIELDS DIVIDED AMONG PARCELS
Field   Parcel       Acres
Hay     B            2.636
Hay     C            0.545
Garden  L            0.100
Corn    D            5.000
Lawn    E            0.100
Mint    M            2.500
Stray   F            0.361
Stray   (no parcel)  0.361
