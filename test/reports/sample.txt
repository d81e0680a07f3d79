Wall       1600 mm wide and 250 mm deep, in 100,000 cells of 2 mm
Indoors    20.0 °C at 65% humidity, so the dew point is 13.2 °C
Outdoors   -15.0 °C
Heat loss  29.54 W per meter of height, or 18.46 W/m²
U-value    0.527 W/(m²·K)
Balance    29.53625 W/m enters from the room, and 29.53625 W/m leaves outdoors

    61.6                  ▂▂▁                    ████▂              W/m² passing
                         ▇███▅                  ▇█████
         ▄▄▄▅▇██▆▄▄▄▄▄▄▅███████▅▄▄▄▄▄▄▄▄▄▅▆██▆▅▇███████▅▅██▇▅▄▄▄▄▄▄
    room 9999999999999999888889999999999999999998hhhh89999999999999 surface
    0 mm 9999999999999999iiii89999999999999999998hhhhi9999999999999 plasterboard
   12 mm 8888888888899888ihhhi888998888888888888iggggi8888888888888 mineral_wool
   24 mm iiihhhhhiiiiiiihhhhhhhiiiiiiiiiiihhhiiihgggghhiihhhiiiiiii
   36 mm gggggggggghhhhhhggggghhhhhggggghhggghhhhggggghhhggghhggggg
   50 mm ffffffffffffgggggggggggggfffffffggggggggggggggggggggffffff
   62 mm eeefffffffffffffffffffffffeeeefffffffffggggggffffffffeeeee
   74 mm ddeeeeeeeeeeeeeefffffeeeeeeeeeeeeeeeeeefggggfeeeeeeeeedddd
   86 mm cccdddddddddddddeffeedddddcccccddddddddeggggfedddddddccccc
  100 mm bbbcccccbbbbccccdeeedccccbbbbbbbcccccccdggggedccccccbbbbbb
  112 mm bbbbbbbbbbbbbbbcddddccbbbbbbbbbbbbccbbcdffffdcbbbcbbbbbbbb osb
  124 mm aabbbbbbbbbbbbbbcccccbbbbbbbbbbbbbbbbbbcddddcbbbbbbbbbaaaa air_gap
  136 mm aaaaaaaaaaaaaabbbbbbbbbaaaaaaaaaaabbbbbbccccbbbbbbaaaaaaaa
  150 mm aaaaaaaaaaaaaaaabbbbbaaaaaaaaaaaaaaaabbbbbbbbbbaaaaaaaaaaa brick
  162 mm aaaaaaaaaaaaaaaaabbbaaaaaaaaaaaaaaaaaabbbbbbbbaaaaaaaaaaaa
  174 mm aaaaaaaaaaaaaaaaaaaaaaaaaaaaaaaaaaaaaaabbbbbbbaaaaaaaaaaaa
  186 mm aaaaaaaaaaaaaaaaaaaaaaaaaaaaaaaaaaaaaaaabbbbaaaaaaaaaaaaaa
  200 mm aaaaaaaaaaaaaaaaaaaaaaaaaaaaaaaaaaaaaaaaaaaaaaaaaaaaaaaaaa
  212 mm aaaaaaaaaaaaaaaaaaaaaaaaaaaaaaaaaaaaaaaaaaaaaaaaaaaaaaaaaa
  224 mm aaaaaaaaaaaaaaaaaaaaaaaaaaaaaaaaaaaaaaaaaaaaaaaaaaaaaaaaaa
  236 mm aaaaaaaaaaaaaaaaaaaaaaaaaaaaaaaaaaaaaaaaaaaaaaaaaaaaaaaaaa
outdoors ^0                ^500              ^1000                  mm

         -15.0 °C 0123456789 20.0 °C
         a to j, in place of 0 to 9, mark a place below the dew point of 13.2 °C.

Leaks, which pass over 1.5 times the 10.6 W/m² of the sound wall
along the wall   peak W/m²  share of the heat  through
132 to 186 mm         20.9                 3%  softwood
428 to 594 mm         45.7                19%  air_void, softwood
932 to 986 mm         20.3                 3%  softwood
1066 to 1254 mm       61.6                29%  steel, air_void
1332 to 1386 mm       20.3                 3%  softwood

Condensation on the room's surface
RISK from 1110 to 1210 mm along the wall, which is as cold as 12.0 °C.

Condensation inside the wall, if indoor air gets in
material       coldest  below the dew point
plasterboard    8.8 °C                  10%
mineral_wool  -10.2 °C                  84%
softwood       -7.6 °C                  88%
air_void       -0.5 °C                 100%
steel           6.8 °C                 100%
osb           -11.2 °C                 100%
air_gap       -13.0 °C                 100%
brick         -14.5 °C                 100%
