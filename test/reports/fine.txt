Wall       1600 mm wide and 250 mm deep, in 400,000 cells of 1 mm
Indoors    20.0 °C at 65% humidity, so the dew point is 13.2 °C
Outdoors   -15.0 °C
Heat loss  29.56 W per meter of height, or 18.48 W/m²
U-value    0.528 W/(m²·K)
Balance    29.56390 W/m enters from the room, and 29.56390 W/m leaves outdoors

    61.6                  ▂▂▁                    ████▂              W/m² passing
                         ▇███▅                  ██████
         ▄▄▄▅▇██▆▄▄▄▄▄▄▅███████▅▄▄▄▄▄▄▄▄▄▅▇██▅▅▇███████▅▅██▇▅▄▄▄▄▄▄
    room 9999999999999999888889999999999999999998hhhh89999999999999 surface
    0 mm 9999999999999999iiii8999999999999999999ihhhhi9999999999999 plasterboard
   12 mm 8888888888888888ihhhii88888888888888888iggggi8888888888888 mineral_wool
   25 mm hhhhhhhhhhhhhhhhhhhhhhhhhhhhhhhhhhhhhihhgggghhihhhhhhhhhhh
   37 mm gggggggggggghhhgggggghhhgggggggggggghhhgggggghhhgggggggggg
   50 mm ffffffffffffgggggggggggggfffffffggggggggggggggggggggffffff
   62 mm eeeeffffeeeefffffffffffffeeeeeeefffffffggggggfffffffeeeeee
   75 mm dddeeeeeddddeeeefffffeeeeddddddeeeeeeeefggggfeeeeeeedddddd
   87 mm cccddddddcccddddeffeeddddccccccddddddddeggggfeddddddcccccc
  100 mm bbbcccccbbbbccccdeeedccccbbbbbbbccccccceggggedccccccbbbbbb
  112 mm bbbbbbbbbbbbbbbccdddccbbbbbbbbbbbbcbbbcdffffdcbbbcbbbbbbbb osb
  125 mm aaabbbbbbbbbbbbbcccccbbbbbbaaabbbbbbbbbcddddcbbbbbbbbbaaaa air_gap
  137 mm aaaaaaaaaaaaaabbbbbbbbbaaaaaaaaaaabbbbbbccccbbbbbbaaaaaaaa
  150 mm aaaaaaaaaaaaaaaabbbbbaaaaaaaaaaaaaaaabbbbbbbbbbaaaaaaaaaaa brick
  162 mm aaaaaaaaaaaaaaaaabbbaaaaaaaaaaaaaaaaaabbbbbbbbaaaaaaaaaaaa
  175 mm aaaaaaaaaaaaaaaaaaaaaaaaaaaaaaaaaaaaaaabbbbbbaaaaaaaaaaaaa
  187 mm aaaaaaaaaaaaaaaaaaaaaaaaaaaaaaaaaaaaaaaabbbbaaaaaaaaaaaaaa
  200 mm aaaaaaaaaaaaaaaaaaaaaaaaaaaaaaaaaaaaaaaaaaaaaaaaaaaaaaaaaa
  212 mm aaaaaaaaaaaaaaaaaaaaaaaaaaaaaaaaaaaaaaaaaaaaaaaaaaaaaaaaaa
  225 mm aaaaaaaaaaaaaaaaaaaaaaaaaaaaaaaaaaaaaaaaaaaaaaaaaaaaaaaaaa
  237 mm aaaaaaaaaaaaaaaaaaaaaaaaaaaaaaaaaaaaaaaaaaaaaaaaaaaaaaaaaa
outdoors ^0                ^500              ^1000                  mm

         -15.0 °C 0123456789 20.0 °C
         a to j, in place of 0 to 9, mark a place below the dew point of 13.2 °C.

Leaks, which pass over 1.5 times the 10.6 W/m² of the sound wall
along the wall   peak W/m²  share of the heat  through
131 to 187 mm         20.8                 4%  softwood
427 to 594 mm         45.7                19%  air_void, softwood
933 to 985 mm         20.3                 3%  softwood
1066 to 1254 mm       61.6                29%  steel, air_void
1333 to 1385 mm       20.3                 3%  softwood

Condensation on the room's surface
RISK from 1110 to 1210 mm along the wall, which is as cold as 12.0 °C.

Condensation inside the wall, if indoor air gets in
material       coldest  below the dew point
plasterboard    8.8 °C                  10%
mineral_wool  -10.2 °C                  84%
softwood       -7.6 °C                  88%
air_void       -0.6 °C                 100%
steel           6.8 °C                 100%
osb           -11.2 °C                 100%
air_gap       -13.0 °C                 100%
brick         -14.5 °C                 100%
