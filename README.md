# heatleak

Solves for the steady temperatures in a wall's cross-section. It maps them in the terminal, reports
the heat loss and where it leaks, and marks every place that's colder than the indoor dew point.

    stet build -o tmp/heatleak
    tmp/heatleak solve walls/sample.wall
    tmp/heatleak materials

`solve` takes a file, or `-` for standard input. `--max-sweeps N` sets when it gives up (50,000 by
default), and `--map-width N` sets the map's width in characters. It exits with 0 if the wall
settled, 1 if it didn't, 2 for input that it can't use and 3 if its output was lost.

## Describing a wall
The wall is seen from above, with the room at the top. Lengths are in mm and temperatures in °C.

    indoor 20
    outdoor -15
    humidity 50             # percent, indoors
    width 800               # how much of the wall to solve
    cell 2                  # the side of a square cell

    material hemp 0.04      # one of your own, in W/(m·K)

    layer plasterboard 12   # layers go from the room outward
    layer hemp 140
    stud softwood 38 at 180 every 400
    layer osb 12
    patch air_void along 218 to 258 depth 12 to 152

- A `stud` has a width and a position for its left edge, and goes through the layer above its line.
  Without `every`, there's just one.
- A `patch` is any rectangle, with its depth measured from the room's surface. Later studs and
  patches cover earlier ones.
- Every length has to be a whole number of cells, so a 12.5 mm board needs a cell such as 2.5 or 0.5.
- `indoor_film` and `outdoor_film` set the surface resistances, which are 0.13 and 0.04 m²·K/W by
  default. Try `indoor_film 0.25` for a wall behind furniture.

## Reading the report
Bars above the map show the heat that leaves the room at each point, and the list of leaks names the
materials that it goes through. In a terminal the map runs from blue to red, and a star marks a
place below the dew point. In plain text it runs from 0 to 9, and such places get a to j instead.

A mark on the room's surface means that water will form there. A mark inside the wall, where every
cold wall has some, means that it will if indoor air gets in. Only conduction is modeled: no drafts,
vapor barriers or sunshine. The built-in conductivities are typical values.

## How it solves
It uses red-black over-relaxation. Even and odd columns are stored apart, so that a row's cells of
one color are updated in vector instructions (AVX-512 or AVX2 on x86-64). The wall is cut into strips
that all the cores sweep side by side, with the same answer on any number of cores. A wall has
settled when the heat entering and the heat leaving agree to **one part in a million**, and the
imbalances of all the cells add up to no more than that.

A wall of over 8,000 cells is first relaxed roughly on coarser meshes, which give the starting
temperatures and the relaxation factor. The report counts only the sweeps of the wall's own cells.

These are whole runs on a Xeon with AVX-512. With only AVX2 they take about twice as long.

| Wall | Cells | Sweeps | Four cores | One core | Memory |
|-|-|-|-|-|-|
| walls/sample.wall | 100,000 | 1,176 | 0.018 s | 0.04 s | 5 MB |
| the same, in 1 mm cells | 400,000 | 2,584 | 0.10 s | 0.29 s | 8 MB |
| walls/steel_frame.wall | 363,600 | 1,872 | 0.075 s | 0.20 s | 8 MB |
| walls/timber_frame.wall | 1,396,800 | 1,320 | 0.17 s | 0.49 s | 18 MB |

Halving the cell takes six to eight times as long. In 0.25 mm cells the sample has 6.4 million, and
takes 6 s and 76 MB.

## What's proved, and what's tested
Proved:
- The solver never counts more sweeps than it's allowed, and only gives up after all of them.
- The report on a wall that didn't settle begins with NOT SETTLED.
- Each cell is under some tile of the map. Adding cells to a tile marks it as a risk if one of them
  is below the dew point, and otherwise leaves it as it was. A tile's character shows whether it's
  marked. Giving each tile its cells, and putting the tiles together into the map, are only tested.
- Converting a length to cells never rounds it. The rest of reading a wall is only tested.
- The formula for a cell's place in storage never gives two cells of a strip the same place. That
  the vector loops follow it is only tested.

Checked on every run: a wall is only called settled if the two heat flows agree within the tolerance.
Working out those flows is only tested.

Only tested:
- Temperatures match a plain cell-by-cell solver bit for bit, given the same starting temperatures
  and relaxation factors. That's tried on generated walls, in one strip and in several, on whole
  solves and on the first sweeps of the sample.
- Starting from coarser meshes doesn't change a settled answer beyond the tolerance. Five full-size
  walls give the reports in test/reports, which were saved before the solver was tuned.
- Settled answers agree with Gaussian elimination, with hand calculations for plain layers, and with
  a roof after ISO 10211's second test case.
- The dew point, the list of leaks, and that walls do settle.
