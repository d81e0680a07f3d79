# heatleak

Solves for the steady temperatures in a wall's cross-section. It maps them in the terminal, reports
the heat loss and where it leaks, and marks every place that's colder than the indoor dew point.

    stet build -o tmp/heatleak
    tmp/heatleak solve walls/sample.wall
    tmp/heatleak solve walls/sample.wall --brief
    tmp/heatleak bridges walls/sample.wall
    tmp/heatleak materials

`solve` takes a file, or `-` for standard input. `--max-sweeps N` sets when it gives up (50,000 by
default), and `--map-width N` sets the map's width in characters. It exits with 0 if the wall
settled, 1 if it didn't, 2 for input that it can't use, 3 if its output was lost and 102 if memory
ran out. A closed pipe, as with `| head`, ends it quietly with 141.

## Describing a wall
The wall is seen from above, with the room at the top. Lengths are in mm and temperatures in °C.

    indoor 20
    outdoor -15
    humidity 50             # percent, indoors
    width 800               # how much of the wall to solve
    cell 2                  # the side of a square cell

    material hemp 0.04      # one of your own, in W/(m·K)

    layer plasterboard 12   # layers go from the room outward
    layer hemp 140
    stud softwood 38 at 180 every 400 as studs
    layer osb 12
    patch air_void along 218 to 258 depth 12 to 152

- A `stud` has a width and a position for its left edge, and goes through the layer above its line.
  Without `every`, there's just one.
- A `patch` is any rectangle, with its depth measured from the room's surface. Later studs and
  patches cover earlier ones.
- A `stud` or a `patch` may end with `as NAME`. A name is any one word without control characters,
  and case matters. Names change nothing in `solve`'s report.
- A `#` at the start of a word begins a comment. Anywhere else it's part of the word, so `post#1` is a
  name, and `200#mm` is refused as a length.
- Every length has to be a whole number of cells, so a 12.5 mm board needs a cell such as 2.5 or 0.5.
- `indoor_film` and `outdoor_film` set the surface resistances, which are 0.13 and 0.04 m²·K/W by
  default. Try `indoor_film 0.25` for a wall behind furniture.

The section's two ends are mirrors: no heat crosses them, as if the wall went on in mirror image. So
**a stud `at 0` is solved as half of one twice as wide.** Begin and end the section midway between studs.

## Reading the report
If it's warmer outdoors, every report gives a heat gain in place of the heat loss.

Bars above the map show the heat that leaves the room at each point, and the list of leaks says where
much more does than should. In a terminal the map runs from blue to red, and a star marks a
place below the dew point. In plain text it runs from 0 to 9, and such places get a to j instead.

A mark on the room's surface means that water will form there. A mark inside the wall, where every
cold wall has some, means that it will if indoor air gets in. Only conduction is modeled: no drafts,
vapor barriers or sunshine, so a vapor barrier clears no marks behind it. The built-in conductivities are typical values. The dew point is over
liquid water, even below freezing, where **frost can form slightly above it.**

A cell's **places** are its center, and the middle of each side where its material ends:
- Against a cell whose material has another name, in any of the four directions. That side is at the
  mean of the two centers' temperatures, weighted by their conductivities, and belongs to both cells.
- Against the room or outdoors. That side differs from the air by the drop across the air's film.

A side between two cells of the same material isn't a place, even between two layers, and nor are the
section's two cut ends. A cell is at risk if any of its places is below the dew point, even if its
center isn't. The map's marks and each material's share count those cells, and a material's "coldest"
is the coldest of its places. The map's shades inside the wall come from the centers alone.

## The list of leaks
A **leak** is a stretch of the room's surface that passes over 1.5 times the heat of the **sound wall**.
It may be the whole width. With equal temperatures no heat passes, so there are none.

The sound wall is a path straight through, from air to air, as if no heat moved along the wall. It's
whichever of these has the higher resistance:
- The layers alone, without studs or patches.
- The **usual column** of cells, which is the best-insulated one that at least half of the width
  matches or beats.

A tie goes to the layers, and then to the leftmost column. **Poor layers aren't a leak in themselves,**
so a bare brick wall has none. The U-value says how good the wall is as a whole.

`through` names the materials in the stretch whose conductivity is higher than the sound wall's at the
same depth, as they're met from the room outward. If there's none, it says `what's beside it`.
**These are suspects,** and some may matter very little. `bridges` puts a cost on each stud and patch.

## The answer in one line
`heatleak solve WALL --brief` prints one line, without color, in place of the report.

    Heat loss 30.36 W/m, U-value 0.723, surface 8.2 °C, humidity limit 46%: RISK

- **Heat loss** is per meter of height. If it's warmer outdoors, the line says `Heat gain`.
- **surface** is the coldest spot on the room's surface.
- **humidity limit** is the highest whole percentage, from 1 to 100, at which no spot on that surface
  would be below the dew point, at the file's temperatures. It's 0% if there's none. **The limit is for
  water on the room's surface, not for mold or for the inside of the wall.**
- The last word is `RISK` if a spot on that surface is below the dew point at the file's own humidity,
  and otherwise `dry`. So a file with `humidity 46.2` can be dry with a limit of 46%.

The exit codes are the same, and a risk doesn't change them. `--map-width` has no effect on the line.
If the wall doesn't settle, the line says NOT SETTLED and has no figures.

## What each stud and patch costs
`heatleak bridges WALL [--max-sweeps N]` says what to fix first. It reads and refuses input as `solve`
does, with the same exit codes. Lines with the same name are one **part**, such as a steel stud's web
and flanges. An unnamed stud or patch is a part of its own, called `line N`. This is the report
on a small timber wall with a steel post.

    Heat loss  30.36 W per meter of height
    U-value    0.723 W/(m²·K)
    Surface    8.2 °C at its coldest, and the dew point is 13.2 °C: RISK

    without    pieces  saves W/m  share  psi each  U-value  surface  risk
    post            1       9.94    33%     0.284    0.486  12.5 °C  RISK
    line 13         1       4.34    14%     0.124    0.620   8.1 °C  RISK
    studs           3       2.23     7%     0.021    0.670   8.2 °C  RISK
    all parts       -      16.89    56%         -    0.321  18.5 °C   dry

Each row is the wall with that part's lines deleted, so whatever they covered shows again. The highest
saving comes first, and `all parts` is the layers alone. **The savings needn't add up,** since parts
affect each other.

- **pieces** counts the separate stretches along the wall that the part's lines cover, at any depth,
  even where later lines hide them. Stretches that touch or overlap are one.
- **saves** is the whole wall's heat loss minus this row's, and can be negative. If it's warmer
  outdoors, savings are of the heat gain.
- **share** is the fall in U-value, as a percentage of the whole wall's.
- **psi each**, in W/(m·K), is the fall in U-value, times the wall's width in meters, divided by the
  pieces. A stud that's cut off by the wall's end still counts as a piece, so it lowers `psi each`.
- **surface** is the coldest spot on the room's surface, and **risk** says whether that's below the dew
  point.

`--max-sweeps` applies to each wall separately. If any doesn't settle, the report begins with NOT
SETTLED and the exit code is 1. Such a row has `?` for its figures, and if it's the whole wall, there
are none at all.

The walls are solved one at a time, so each part adds about the time of a `solve`, and little memory.
On four cores, 6.4 million cells take 83 MB with one part and 86 MB with twenty, and 400,000 cells
take 10 MB and 13 MB.

## How it solves
It uses red-black over-relaxation. Even and odd columns are stored apart, so that a row's cells of
one color are updated in vector instructions (AVX-512 or AVX2 on x86-64). The wall is cut into strips
that all the cores sweep side by side, with the same answer on any number of cores. A wall has
settled when the heat entering and the heat leaving agree to **one part in a million**, and the
imbalances of all the cells add up to no more than that.

A wall of over 8,000 cells is first relaxed roughly on coarser meshes, which give the starting
temperatures and the relaxation factor. The report counts only the sweeps of the wall's own cells.

These are whole runs on a Xeon with AVX-512. With only AVX2 they take about twice as long.

| Wall | Cells | Sweeps | Four cores | One core | Memory |
|-|-|-|-|-|-|
| walls/sample.wall | 100,000 | 1,176 | 0.018 s | 0.04 s | 5 MB |
| the same, in 1 mm cells | 400,000 | 2,584 | 0.10 s | 0.29 s | 8 MB |
| walls/steel_frame.wall | 363,600 | 1,872 | 0.075 s | 0.20 s | 8 MB |
| walls/timber_frame.wall | 1,396,800 | 1,320 | 0.17 s | 0.49 s | 18 MB |

Halving the cell takes six to eight times as long. In 0.25 mm cells the sample has 6.4 million, and
takes 6 s and 76 MB. Thick metal with insulation on both sides can need over 50,000 sweeps.
If more sweeps don't help, try larger cells.

## What's proved, and what's tested
The proofs are about the wall as it's cut into cells. **They don't say that your cells are small
enough.** Around a thin metal part, large cells can understate the heat loss and call a wet surface
dry, so check a close result with smaller ones. Nor do the proofs rule out a panic, or running out of
memory.

In every command, these are only tested: the dew point's formula, the formulas for the heat loss and
the U-value, and rounding and printing the figures.

**The wall that's solved.** Proved:
- It has the size, the cell, the films and the climate that the file's lines give. No length is
  rounded to fit the cells.
- Each cell has the material of the last stud or patch that covers it, or else of its layer. The solver
  uses those materials. The file's layers are kept too, whatever covers them.
- A stud or a patch is refused exactly when it can't be followed.

Splitting the text into lines and words, reading numbers and names, the built-in conductivities, the
messages, and that a whole valid file is accepted are only tested.

**The temperatures.** Proved: every cell ends with exactly the value, bit for bit, that the plain
cell-by-cell solver in src/plain.stet gives it, from the same first guess and with the same relaxation
factors. So the vector loops and the use of several cores change nothing.

That plain solver pads each row with spare cells, up to a multiple of 16. That they change nothing is
only tested, against a second plain solver that has none. The first guess and the factors are only
tested, and so is that walls do settle.

**The balance.** Checked on every run: a wall is only called settled if the heat entering and the heat
leaving agree to one part in a million. Proved: those two flows are what the wall's own materials and
films pass, at the temperatures that were found. The further check on each cell's own balance is only
tested.

**A wall that doesn't settle.** Proved, for `solve`, `--brief` and `bridges`:
- If any wall didn't settle, what's printed begins with NOT SETTLED. The exit code is 1 exactly then,
  unless the output was lost.
- `bridges` keeps no figure from a wall that didn't settle.
- The temperatures come from no more sweeps than `--max-sweeps` allows, and the solver only gives up
  after all of them. The extra sweeps that find the first guess and the factors aren't counted.

**The risks.** Proved, of each cell's places, which are its center and the sides where its material
ends:
- Every cell is under some character of the map, at any width. In plain text, a character is a mark
  exactly when a place that it stands for is below the dew point. In color, that's proved up to the
  library that adds the colors, and what that library prints is only tested.
- The list for the room's surface says "None" exactly when no spot is below the dew point. Otherwise
  it has a line for each wet stretch, and those stretches hold just the spots that are.
- Each material in the wall has a row in the table, which says "none" exactly when none of its places
  is below the dew point. Its cells, and those at risk, are counted exactly.
- The printed report has that map and both lists, for the temperatures that were found.

The map's shades and labels, the millimeters given for a wet stretch, the coldest temperatures, and the
table's printed percentages and layout are only tested.

**The leaks.** Proved, for the path that was chosen as the sound wall:
- The leaks that are found are exactly the stretches that pass over 1.5 times its heat, at the
  temperatures that were found, and none is split in two. With equal temperatures there are none.
- Each is blamed on just the materials in it that conduct better than that path at the same depth.

Choosing that path and adding up its resistance are only tested, against a slow model whose ties are
exact. So is the order of the materials. The peaks, the shares and printing the list are only tested.

**What each part costs.** Proved: the U-value, the coldest spot and the risk that `bridges` finds for a
row are those that `solve`'s own solver gives for the file without that part's lines.

Grouping lines into parts by their whole names, the pieces, the savings, the shares, psi, and sorting and printing the
report are only tested. So is that names change nothing in `solve`'s report. Tests also delete each
part's lines from the text itself, and compare the figures bit for bit.

**The answer in one line.** Proved, for a wall that settled:
- With the humidity set to a limit of 1% or more, the full report has no wet stretch on the room's
  surface, and at every higher whole percentage it has one. That's for the same wall, temperatures and
  `--max-sweeps`. That editing a file's `humidity` line changes nothing else is only tested.
- The printed line ends with that limit, and then with `RISK` exactly when a spot on that surface is
  below the dew point at the file's own humidity.

The three figures before the limit are only tested.

**Also only tested:**
- Settled answers agree with Gaussian elimination, with hand calculations for plain layers, and with
  a roof after ISO 10211's second test case.
- In plain layers, each material's coldest temperature is the hand calculation's, in large cells or
  small ones.
- Starting from coarser meshes doesn't change a settled answer beyond the tolerance.
- Five full-size walls give the reports in test/reports. Their figures were saved before the solver
  was tuned, apart from the leaks and the materials' coldest temperatures.
- No figure that rounds to zero has a minus sign.
