Wall       600 mm wide and 151.5 mm deep, in 363,600 cells of 0.5 mm
Indoors    20.0 °C at 50% humidity, so the dew point is 9.3 °C
Outdoors   -15.0 °C
Heat loss  8.03 W per meter of height, or 13.38 W/m²
U-value    0.382 W/(m²·K)
Balance    8.03012 W/m enters from the room, and 8.03012 W/m leaves outdoors

    37.3                           ▅███▇▄                           W/m² passing
                                ▂▄███████▇▄▁
         ▇▇▇▇▇▇▇▇▇▇▇▇▆▆▆▆▆▆▆▇▇▇██████████████▇▇▇▆▆▆▆▆▆▇▇▇▇▇▇▇▇▇▇▇▇▇
    room 9999999999999999999999999988888899999999999999999999999999 surface
    0 mm 9999999999999999999999999988888899999999999999999999999999 plasterboard
  7.5 mm 9999999999999999999999999888888899999999999999999999999999
   15 mm 9999999999999999999999888887778888899999999999999999999999 fiberglass
 22.5 mm 8888888888888888888888888877777888888888888888888888888888
   30 mm 7777777777777777888888887777777778888888887777777777777777
 37.5 mm 7777777777777777777777777777777777777777777777777777777777
   45 mm gggggggggggggggggghhhh7777777777777hhhhggggggggggggggggggg
   53 mm gggggggggggggggggggggggggh77777hgggggggggggggggggggggggggg
 60.5 mm fffffffffffffffffffgggggggg7hggggggggggfffffffffffffffffff
   68 mm fffffffffffffffffffffffgggggggggggffffffffffffffffffffffff
 75.5 mm eeeeeeeeeeeeeeeeeeeffffffggggggggfffffeeeeeeeeeeeeeeeeeeee
   83 mm dddddddddeeeeeeeeeeeeeefffggggggfffeeeeeeeeeeeeeeddddddddd
 90.5 mm ddddddddddddddddddddeeeeffgggggffeeeeedddddddddddddddddddd
   98 mm ccccccccccccccdddddddddeeffggggfeeeddddddddccccccccccccccc
  106 mm cccccccccccccccccccdddddeefgggffeedddddccccccccccccccccccc plywood
113.5 mm cccccccccccccccccccccddddeeffffeeddddccccccccccccccccccccc xps
  121 mm bbbbbbbbbbbbbbbbbbbccccccddddddddccccccbbbbbbbbbbbbbbbbbbb
128.5 mm aaaaaabbbbbbbbbbbbbbbbbbbbccccccbbbbbbbbbbbbbbbbbbbaaaaaaa
  136 mm aaaaaaaaaaaaaaaaaaaaaaaaaaaaaaaaaaaaaaaaaaaaaaaaaaaaaaaaaa
143.5 mm aaaaaaaaaaaaaaaaaaaaaaaaaaaaaaaaaaaaaaaaaaaaaaaaaaaaaaaaaa render
outdoors ^0                 ^200               ^400                 mm

         -15.0 °C 0123456789 20.0 °C
         a to j, in place of 0 to 9, mark a place below the dew point of 9.3 °C.

Leaks, which pass over 1.5 times the 10.4 W/m² of the sound wall
along the wall   peak W/m²  share of the heat  through
249 to 348.5 mm       37.3                35%  steel

Condensation on the room's surface
None. Its coldest spot is 15.1 °C.

Condensation inside the wall, if indoor air gets in
material       coldest  below the dew point
plasterboard   12.6 °C                 none
fiberglass     -5.8 °C                  59%
steel           7.0 °C                  40%
plywood        -6.5 °C                 100%
xps           -14.5 °C                 100%
render        -14.6 °C                 100%
