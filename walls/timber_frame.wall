# Two bays of timber frame with a brick face. Lengths are in mm.

indoor 20
outdoor -15
humidity 50

width 1200
cell 0.5       # 2,400 by 582 cells

layer plasterboard 12.5
layer mineral_wool 140
stud softwood 38 at 281 every 600 as studs
layer osb 11
layer air_gap 25
layer brick 102.5

# The wool stops short of the first stud.
patch air_void along 319 to 334 depth 12.5 to 152.5 as gap
