Wall       1200 mm wide and 291 mm deep, in 1,396,800 cells of 0.5 mm
Indoors    20.0 °C at 50% humidity, so the dew point is 9.3 °C
Outdoors   -15.0 °C
Heat loss  11.48 W per meter of height, or 9.57 W/m²
U-value    0.273 W/(m²·K)
Balance    11.48019 W/m enters from the room, and 11.48019 W/m leaves outdoors

    26.4              ▂▆█▇                                          W/m² passing
                    ▁▄████▇▂                     ▁▃▆▇▆▃▁
         ▇▇▇▇▇▇▇▇▇▇███████████▇▇▇▇▇▇▇▇▇▇▇▇▇▇▇▇▇▇█████████▇▇▇▇▇▇▇▇▇▇
    room 9999999999999999999999999999999999999999999999999999999999 surface
    0 mm 9999999999999988999999999999999999999999999999999999999999 plasterboard
 14.5 mm 9999999999988888888899999999999999999999888888899999999999 mineral_wool
   29 mm 8888888888888777778888888888888888888888887778888888888888
 43.5 mm hhhhhhhhhhhhhhhghhhhhhhhhhhhhhhhhhhhhhhhhhhhhhhhhhhhhhhhhh
   58 mm gggggggggggggggggggggggggggggggggggggggggggggggggggggggggg
 72.5 mm ffffffffffffffffffffffffffffffffffffffffffffffffffffffffff
   87 mm eeeeeeeeeeeeeefffeeeeeeeeeeeeeeeeeeeeeeeeeeeeeeeeeeeeeeeee
101.5 mm ddddddddddddeeeeeedddddddddddddddddddddddddddddddddddddddd
  116 mm ccccccccccddddddddddcccccccccccccccccccccdddddcccccccccccc
130.5 mm bbbbbbbbbccccccdccccccbbbbbbbbbbbbbbbbbbcccccccbbbbbbbbbbb
145.5 mm bbbbbbbbbbbbbbcccbbbbbbbbbbbbbbbbbbbbbbbbbbbbbbbbbbbbbbbbb osb
  160 mm aaaaaaaaaaaabbbbbbbaaaaaaaaaaaaaaaaaaaaaaabbbaaaaaaaaaaaaa air_gap
174.5 mm aaaaaaaaaaaaaaabaaaaaaaaaaaaaaaaaaaaaaaaaaaaaaaaaaaaaaaaaa
  189 mm aaaaaaaaaaaaaaaaaaaaaaaaaaaaaaaaaaaaaaaaaaaaaaaaaaaaaaaaaa brick
203.5 mm aaaaaaaaaaaaaaaaaaaaaaaaaaaaaaaaaaaaaaaaaaaaaaaaaaaaaaaaaa
  218 mm aaaaaaaaaaaaaaaaaaaaaaaaaaaaaaaaaaaaaaaaaaaaaaaaaaaaaaaaaa
232.5 mm aaaaaaaaaaaaaaaaaaaaaaaaaaaaaaaaaaaaaaaaaaaaaaaaaaaaaaaaaa
  247 mm aaaaaaaaaaaaaaaaaaaaaaaaaaaaaaaaaaaaaaaaaaaaaaaaaaaaaaaaaa
261.5 mm aaaaaaaaaaaaaaaaaaaaaaaaaaaaaaaaaaaaaaaaaaaaaaaaaaaaaaaaaa
  276 mm aaaaaaaaaaaaaaaaaaaaaaaaaaaaaaaaaaaaaaaaaaaaaaaaaaaaaaaaaa
outdoors ^0                      ^500                    ^1000      mm

         -15.0 °C 0123456789 20.0 °C
         a to j, in place of 0 to 9, mark a place below the dew point of 9.3 °C.

Leaks, which pass over 1.5 times the 8.0 W/m² of the sound wall
along the wall     peak W/m²  share of the heat  through
261.5 to 367.5 mm       26.4                18%  softwood, air_void
869.5 to 930.5 mm       16.2                 8%  softwood

Condensation on the room's surface
None. Its coldest spot is 16.6 °C.

Condensation inside the wall, if indoor air gets in
material       coldest  below the dew point
plasterboard   14.8 °C                 none
mineral_wool  -11.5 °C                  69%
softwood       -9.4 °C                  71%
air_void       -5.8 °C                  72%
osb           -12.2 °C                 100%
air_gap       -13.6 °C                 100%
brick         -14.7 °C                 100%
