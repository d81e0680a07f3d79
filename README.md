# heatleak

heatleak shows a renovator what a wall's studs, gaps and insulation will do in January, before the
wall is closed up. You describe the wall's cross-section in a text file. The command solves for its
steady temperatures, maps them, and reports how much heat is lost, where it leaks and where water may
condense.

## A first run
Build it in this folder with `stet build -o tmp/heatleak`. Then solve the sample, a timber wall with
a gap in its insulation and a steel post.

    $ tmp/heatleak solve walls/sample.wall | cat
    Wall       1600 mm wide and 250 mm deep, in 100,000 cells of 2 mm
    Indoors    20.0 °C at 65% humidity, so the dew point is 13.2 °C
    Outdoors   -15.0 °C
    Heat loss  29.54 W per meter of height, or 18.46 W/m²
    U-value    0.527 W/(m²·K)
    Balance    29.53625 W/m enters from the room, and 29.53625 W/m leaves outdoors
    Solver     settled after 1,176 sweeps, with the two flows equal to within 0.0001%

        61.6                  ▂▂▁                    ████▂              W/m² passing
                             ▇███▅                  ▇█████
             ▄▄▄▅▇██▆▄▄▄▄▄▄▅███████▅▄▄▄▄▄▄▄▄▄▅▆██▆▅▇███████▅▅██▇▅▄▄▄▄▄▄
        room 9999999999999999888889999999999999999998hhhh89999999999999 surface
        0 mm 9999999999999999iiii89999999999999999998hhhhi9999999999999 plasterboard
       12 mm 8888888888899888ihhhi888998888888888888iggggi8888888888888 mineral_wool
       24 mm iiihhhhhiiiiiiihhhhhhhiiiiiiiiiiihhhiiihgggghhiihhhiiiiiii
       36 mm gggggggggghhhhhhggggghhhhhggggghhggghhhhggggghhhggghhggggg
       50 mm ffffffffffffgggggggggggggfffffffggggggggggggggggggggffffff
       62 mm eeefffffffffffffffffffffffeeeefffffffffggggggffffffffeeeee
       74 mm ddeeeeeeeeeeeeeefffffeeeeeeeeeeeeeeeeeefggggfeeeeeeeeedddd
       86 mm cccdddddddddddddeffeedddddcccccddddddddeggggfedddddddccccc
      100 mm bbbcccccbbbbccccdeeedccccbbbbbbbcccccccdggggedccccccbbbbbb
      112 mm bbbbbbbbbbbbbbbcddddccbbbbbbbbbbbbccbbcdffffdcbbbcbbbbbbbb osb
      124 mm aabbbbbbbbbbbbbbcccccbbbbbbbbbbbbbbbbbbcddddcbbbbbbbbbaaaa air_gap
      136 mm aaaaaaaaaaaaaabbbbbbbbbaaaaaaaaaaabbbbbbccccbbbbbbaaaaaaaa
      150 mm aaaaaaaaaaaaaaaabbbbbaaaaaaaaaaaaaaaabbbbbbbbbbaaaaaaaaaaa brick
      162 mm aaaaaaaaaaaaaaaaabbbaaaaaaaaaaaaaaaaaabbbbbbbbaaaaaaaaaaaa
      174 mm aaaaaaaaaaaaaaaaaaaaaaaaaaaaaaaaaaaaaaabbbbbbbaaaaaaaaaaaa
      186 mm aaaaaaaaaaaaaaaaaaaaaaaaaaaaaaaaaaaaaaaabbbbaaaaaaaaaaaaaa
      200 mm aaaaaaaaaaaaaaaaaaaaaaaaaaaaaaaaaaaaaaaaaaaaaaaaaaaaaaaaaa
      212 mm aaaaaaaaaaaaaaaaaaaaaaaaaaaaaaaaaaaaaaaaaaaaaaaaaaaaaaaaaa
      224 mm aaaaaaaaaaaaaaaaaaaaaaaaaaaaaaaaaaaaaaaaaaaaaaaaaaaaaaaaaa
      236 mm aaaaaaaaaaaaaaaaaaaaaaaaaaaaaaaaaaaaaaaaaaaaaaaaaaaaaaaaaa
    outdoors ^0                ^500              ^1000                  mm

             -15.0 °C 0123456789 20.0 °C
             a to j, in place of 0 to 9, mark a place below the dew point of 13.2 °C.

    Leaks, which pass over 1.5 times the 10.6 W/m² of the sound wall
    along the wall   peak W/m²  share of the heat  through
    132 to 186 mm         20.9                 3%  softwood
    428 to 594 mm         45.7                19%  air_void, softwood
    932 to 986 mm         20.3                 3%  softwood
    1066 to 1254 mm       61.6                29%  steel, air_void
    1332 to 1386 mm       20.3                 3%  softwood

    Condensation on the room's surface
    RISK from 1110 to 1210 mm along the wall, which is as cold as 12.0 °C.

    Condensation inside the wall, if indoor air gets in
    material       coldest  below the dew point
    plasterboard    8.8 °C                  10%
    mineral_wool  -10.2 °C                  84%
    softwood       -7.6 °C                  88%
    air_void       -0.5 °C                 100%
    steel           6.8 °C                 100%
    osb           -11.2 °C                 100%
    air_gap       -13.0 °C                 100%
    brick         -14.5 °C                 100%

This wall leaks most at the post, and water will form on the room's surface there. Without `| cat`,
the map is in color and fits your terminal.

`solve` takes a file, or `-` for standard input. `--max-sweeps N` sets when it gives up (50,000 by
default), and `--map-width N` sets the map's width in characters. It exits with 0 if the wall
settled, 1 if it didn't, 2 for input that it can't use, 3 if its output was lost and 102 if memory
ran out. A closed pipe, as with `| head`, ends it quietly with 141.

## Describing a wall
The wall is seen from above, with the room at the top. Lengths are in mm and temperatures in °C.
`tmp/heatleak materials` lists the built-in materials, and walls/ has more examples.

    $ tmp/heatleak solve - --brief <<END
    indoor 20
    outdoor -15
    humidity 50             # percent, indoors
    width 800               # how much of the wall to solve
    cell 2                  # the side of a square cell
    material hemp 0.04      # one of your own, in W/(m·K)
    layer plasterboard 12   # layers go from the room outward
    layer hemp 140
    stud softwood 38 at 180 every 400 as studs
    layer osb 12
    patch air_void along 218 to 258 depth 12 to 152
    END
    Heat loss 11.07 W/m, U-value 0.395, surface 14.4 °C, humidity limit 70%: dry

- A `stud` has a width and a position for its left edge, and goes through the layer above its line.
  Without `every`, there's just one.
- A `patch` is any rectangle, with its depth measured from the room's surface. Later studs and
  patches cover earlier ones.
- Either may end with `as NAME`, for `bridges`. A name is one word without control characters, and
  case matters. Names change nothing in `solve`'s report.
- A `#` begins a comment only at the start of a word, so `post#1` is a name and `200#mm` is refused.
- Every length has to be a whole number of cells, so a 12.5 mm board needs a cell such as 2.5 or 0.5.
- `indoor_film` and `outdoor_film` set the surface resistances, which are 0.13 and 0.04 m²·K/W by
  default. Try `indoor_film 0.25` for a wall behind furniture.

No heat crosses the section's two ends, as if the wall went on in mirror image. So **a stud `at 0` is
solved as half of one twice as wide.** Begin and end the section midway between studs.

**Large cells can understate the heat loss around thin metal, and call a wet surface dry.** Check a
close result with smaller ones.

## Reading the report
The heat loss is per meter of height. If it's warmer outdoors, every report gives a heat gain instead.
The bars show the heat that leaves the room at each point. In a terminal the map runs from blue to
red, and a star marks a place below the dew point. In plain text it runs from 0 to 9, and such places
get a to j.

A mark on the room's surface means that water will form there. A mark inside the wall, where every
cold wall has some, means that it will if indoor air gets in. Only conduction is modeled, and not
drafts or sunshine, and a vapor barrier clears no marks behind it. The built-in conductivities are
typical values. The dew point is over liquid water, even below freezing, where **frost can form
slightly above it.**

A cell's **places** are its center, and the middle of each side where its material ends.
- A side against a material of another name belongs to both cells. It's at the mean of the two
  centers' temperatures, weighted by their conductivities.
- A side against the room or outdoors differs from the air by the drop across the air's film.
- A side against the same material isn't a place, even between two layers, and nor are the section's
  two ends.

A cell is at risk if any of its places is below the dew point. The map's marks and each material's
share count those cells, and a material's "coldest" is its coldest place. The map's shades inside the
wall come from the centers alone.

A **leak** is a stretch of the room's surface, perhaps all of it, that passes over 1.5 times the heat
of the **sound wall**. With equal temperatures there are none. The sound wall is a path straight
through from air to air, as if no heat moved sideways. It's whichever has the higher resistance: the
layers alone, or the best-insulated column of cells that at least half of the width matches or beats.
A tie goes to the layers, and then to the leftmost column. **Poor layers aren't a leak in
themselves,** so a bare brick wall has none. The U-value says how good the whole wall is.

`through` names the leak's materials that conduct better than the sound wall at the same depth, from
the room outward, or else says `what's beside it`. **These are suspects,** and some may matter very
little. `bridges` puts a cost on each stud and patch.

## The answer in one line
`--brief` prints one line, without color, in place of the report.

    $ tmp/heatleak solve walls/sample.wall --brief
    Heat loss 29.54 W/m, U-value 0.527, surface 12.0 °C, humidity limit 59%: RISK

- **surface** is the coldest spot on the room's surface.
- **humidity limit** is the highest whole percentage, from 1 to 100, at which no spot on that surface
  would be below the dew point, at the file's temperatures. It's 0% if there's none. **The limit is for
  water on the room's surface, and not for mold or for the inside of the wall.**
- The last word is `RISK` if a spot on that surface is below the dew point at the file's own humidity,
  and otherwise `dry`. So a file with `humidity 46.2` can be dry with a limit of 46%.

The exit codes are the same, and a risk doesn't change them. `--map-width` has no effect. If the wall
doesn't settle, the line says NOT SETTLED and has no figures.

## What each stud and patch costs
`bridges` says what to fix first. It reads input and exits as `solve` does. Lines with the same name
are one **part**, and an unnamed stud or patch is a part of its own, called `line N`.

    $ tmp/heatleak bridges walls/sample.wall
    Heat loss  29.54 W per meter of height
    U-value    0.527 W/(m²·K)
    Surface    12.0 °C at its coldest, and the dew point is 13.2 °C: RISK

    without    pieces  saves W/m  share  psi each  U-value  surface  risk
    post            1       6.61    22%     0.189    0.409  14.1 °C   dry
    gap             1       3.33    11%     0.095    0.468  12.0 °C  RISK
    studs           4       2.42     8%     0.017    0.484  12.0 °C  RISK
    all parts       -      12.65    43%         -    0.301  18.6 °C   dry

Each row is the wall with that part's lines deleted, so whatever they covered shows again. The highest
saving comes first, and `all parts` is the layers alone. **The savings needn't add up,** since parts
affect each other.

- **pieces** counts the separate stretches along the wall that the part's lines cover, at any depth,
  even where later lines hide them. Stretches that touch or overlap are one.
- **saves** is the whole wall's heat loss or gain minus this row's, and can be negative.
- **share** is the fall in U-value, as a percentage of the whole wall's.
- **psi each**, in W/(m·K), is the fall in U-value, times the wall's width in meters, divided by the
  pieces. A stud that's cut off by the wall's end still counts as a piece, so it lowers `psi each`.
- **surface** and **risk** mean what they do in `--brief`'s line.

The walls are solved one at a time, so each part adds about the time of a `solve`, and little memory.
`--max-sweeps` applies to each. If any doesn't settle, the report begins with NOT SETTLED and the exit
code is 1. Such a row has `?` for its figures, and if it's the whole wall, there are none at all.

## How it solves
It uses red-black over-relaxation, in vector instructions and on all the cores, with the same answer
on any number of them. A wall has **settled** when the heat entering and the heat leaving agree to
**one part in a million,** and the imbalances of all the cells add up to no more than that. A wall of
over 8,000 cells starts from the answers of coarser meshes, whose sweeps the report doesn't count.

On four cores with AVX-512, the sample takes about 0.02 s and 5 MB, and AVX2 takes about twice as
long. Halving the cell takes six to eight times as long, so in 0.25 mm cells the sample takes 6 to
10 s and about 80 MB. Thick metal with insulation on both sides can need over 50,000 sweeps. If more
sweeps don't help, try larger cells.

## What's proved, and what's only tested
The proofs are about the wall as it's cut into cells, so **they don't say that your cells are small
enough.** Nor do they rule out a panic, or running out of memory. In every command, the formulas for
the dew point, the heat loss and the U-value are only tested, and so are rounding and printing the
figures.

**The wall.** It's proved to have the size, the cell, the films, the climate and the layers that its
lines give, with no length rounded. The solver gives each cell the material of the last stud or patch
that covers it, or else of its layer. A stud or a patch is refused exactly when it can't be followed.
Reading the text into words and numbers, the built-in conductivities, the messages, and that a whole
valid file is accepted are only tested.

**The temperatures.** Every cell is proved to get the value, bit for bit, that the plain cell-by-cell
solver in src/plain.stet gives it, from the same first guess and relaxation factors. That solver pads
its rows with spare cells, and that those change nothing is only tested. So are the first guess, the
factors, and that walls do settle. Tests compare settled answers with Gaussian elimination, with hand
calculations for plain layers, and with a roof after ISO 10211's second test case.

**The balance.** It's checked on every run, before a wall is called settled. The two flows are proved
to be what the wall's materials and films pass, at the temperatures that were found. The check on each
cell's own balance is only tested.

**A wall that doesn't settle.** It's proved that the output then begins with NOT SETTLED, that the
exit code is 1 exactly then, unless the output was lost, and that `bridges` keeps no figure from that
wall. The solver is proved to sweep the wall's own cells no more often than `--max-sweeps` allows, and
to give up no sooner.

**The risks.** The printed report is proved to have all of these, for the temperatures that were found.
- Every cell is under some character of the map, which is a mark exactly when it stands for a place
  below the dew point. In color, what the library that adds the colors prints is only tested.
- The list for the room's surface has just the stretches that are below the dew point, and says "None"
  exactly when there are none.
- Each material has a row, which says "none" exactly when none of its places is below the dew point.
  Its cells, and those at risk, are counted exactly.

The map's shades, bars and labels, a wet stretch's millimeters, the coldest temperatures, and the
table's percentages and layout are only tested.

**The leaks.** For the path that was chosen as the sound wall, the leaks that are found are proved to
be exactly the stretches that pass over 1.5 times its heat, with none split in two, and none at equal
temperatures. Each is proved to be blamed on just the materials that conduct better than that path at
the same depth. Choosing the path, its resistance, the materials' order, the peaks, the shares and
printing the list are only tested.

**`bridges`.** The U-value, the coldest spot and the risk that it finds for a row are proved to be
those that `solve`'s solver gives without that part's lines. Grouping lines into parts, the other
columns, sorting and printing the report, and that names change nothing in `solve` are only tested.

**`--brief`.** For a wall that settled, the full report is proved to have no wet stretch on the room's
surface at a limit of 1% or more, and to have one at every higher whole percentage. That's for the
same wall, temperatures and `--max-sweeps`. The line is proved to end with that limit and the right
last word. Its other three figures are only tested, and so is that editing a file's `humidity` line
changes nothing else.

`stet prove --thorough` runs the proofs, and `stet test --thorough --scripts` runs the tests, which
include this page's examples. NOTES.md has the rules that must always hold, and the finer ones.
