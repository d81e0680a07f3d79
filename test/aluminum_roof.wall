# A roof with an aluminum bracket through its insulation, after ISO 10211's second test case.
# It should lose 9.5 W/m, and the coldest spot on the room's surface should be at 16.8 °C.

indoor 20
outdoor 0
humidity 50
indoor_film 0.11
outdoor_film 0.06

width 500
cell 0.5

material metal 230
material foam 0.029
material wood 0.12
material slab 1.15

layer metal 1.5
layer foam 40
layer slab 6

patch metal along 0 to 1.5 depth 0 to 36.5
patch metal along 0 to 15 depth 35 to 36.5
patch wood along 0 to 15 depth 36.5 to 41.5
