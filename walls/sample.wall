# A made-up timber wall with a brick face, seen from above. Lengths are in mm.

indoor 20      # °C
outdoor -15    # °C
humidity 65    # percent, indoors

width 1600
cell 2         # 800 by 125 cells

# The layers, from the room outward.
layer plasterboard 12
layer mineral_wool 100
stud softwood 38 at 140 every 400 as studs
layer osb 12
layer air_gap 24
layer brick 102

# A batt was cut short, and stops before the second stud.
patch air_void along 460 to 540 depth 12 to 112 as gap

# A hollow steel post holds up a new beam.
patch steel along 1110 to 1210 depth 12 to 112 as post
patch air_void along 1114 to 1206 depth 16 to 108 as post
