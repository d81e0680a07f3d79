# A 600 mm bay of steel frame, around one C stud of 1 mm steel. Lengths are in mm.

indoor 20
outdoor -15
humidity 50

width 600
cell 0.5       # 1,200 by 303 cells

layer plasterboard 12.5
layer fiberglass 92
stud steel 1 at 280 as stud   # the web
layer plywood 12
layer xps 25
layer render 10

# The flanges have the web's name, so the three lines are one part.
patch steel along 280 to 321 depth 12.5 to 13.5 as stud
patch steel along 280 to 321 depth 103.5 to 104.5 as stud
