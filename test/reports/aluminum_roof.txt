Wall       500 mm wide and 47.5 mm deep, in 95,000 cells of 0.5 mm
Indoors    20.0 °C at 50% humidity, so the dew point is 9.3 °C
Outdoors   0.0 °C
Heat loss  9.49 W per meter of height, or 18.98 W/m²
U-value    0.949 W/(m²·K)
Balance    9.48928 W/m enters from the room, and 9.48928 W/m leaves outdoors

    29.4 █▇▇▆▆▅▅▄▄▃▃▃▂▂▂▁▁▁                                         W/m² passing
         ███████████████████████▇▇▇▇▇▆▆▆▆▆▆▆▆▅▅▅▅▅▅▅▅▅▅▅▅▅▅▄▄▄▄▄▄▄▄
         ██████████████████████████████████████████████████████████
    room 8888888888888888888888888899999999999999999999999999999999 surface
    0 mm 8888888888888888888888888889999999999999999999999999999999 metal
    2 mm 8888888888888888888888888888888888888888888888888888888888 foam
  4.5 mm 8888777777777777777888888888888888888888888888888888888888
    7 mm 8877777777777777777777777777777777777777777777777777777777
  9.5 mm 8777776666666666666677777777777777777777777777777777777777
 11.5 mm 8777666666666666666666666666666666666666666666666666666666
   14 mm 8776666555555555555556666666666666666666666666666666666666
 16.5 mm 8776655555555555555555555555555555555555555555555555555555
   19 mm 8766555544444444444444555555555555555555555555555555555555
   21 mm 876554eeeeeeeeeeeeeeeeeeeeeeeeeeeeeeeeeeeeeeeeeeeeeeeeeeee
 23.5 mm 8765eeeeeddddddddddddddddeeeeeeeeeeeeeeeeeeeeeeeeeeeeeeeee
   26 mm 876feddddddddddddddddddddddddddddddddddddddddddddddddddddd
 28.5 mm 875eddddddccccccccccccccccccccdddddddddddddddddddddddddddd
 30.5 mm 87feddcccccccccccccccccccccccccccccccccccccccccccccccccccc
   33 mm 87fdccccccbbbbbbbbbbbbbbbbbbbbbbbbbbbbbbbbbbbbbbbbbbbbbbcc
 35.5 mm 77edccbbbbbbbbbbbbbbbbbbbbbbbbbbbbbbbbbbbbbbbbbbbbbbbbbbbb
   38 mm 6fdcbbbbbbaaaaaaaaaaaaaaaaaaaaaaaaaaaaaaaaaaaaaaaaaaaaaaaa
   40 mm edcbbbaaaaaaaaaaaaaaaaaaaaaaaaaaaaaaaaaaaaaaaaaaaaaaaaaaaa
 42.5 mm ddcbbaaaaaaaaaaaaaaaaaaaaaaaaaaaaaaaaaaaaaaaaaaaaaaaaaaaaa slab
   45 mm ddcbbaaaaaaaaaaaaaaaaaaaaaaaaaaaaaaaaaaaaaaaaaaaaaaaaaaaaa
outdoors ^0         ^100        ^200       ^300        ^400         mm

         0.0 °C 0123456789 20.0 °C
         a to j, in place of 0 to 9, mark a place below the dew point of 9.3 °C.

Leaks, which pass over 1.5 times the 12.9 W/m² of the sound wall
along the wall  peak W/m²  share of the heat  through
0 to 181 mm          29.4                45%  metal, wood

Condensation on the room's surface
None. Its coldest spot is 16.8 °C.

Condensation inside the wall, if indoor air gets in
material  coldest  below the dew point
metal     16.3 °C                 none
foam       0.8 °C                  47%
wood       6.4 °C                  22%
slab       0.7 °C                 100%
