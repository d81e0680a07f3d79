# Notes

## Open questions about the spec
None.

## Rules that must always hold
1. The temperatures are exactly those of a plain cell-by-cell solver that does the same arithmetic
   in the same order.
2. When the report says that my wall settled, the heat entering from the room equals the heat
   leaving outdoors, to within one part in a million.
3. If my wall didn't settle, the report says so before it gives any figure.
4. Every place that's colder than the indoor dew point is marked, however small the map is drawn,
   and a character with no such place isn't. A cell's places are its center and the middle of each
   side where its material ends, as README.md says.
5. The wall that's solved is the wall that I described. No thin part is rounded away, and a line
   that can't be followed is refused.
6. A material says "none" exactly when neither its cells' centers nor its faces are below the dew
   point.
7. In a settled wall of plain layers, each material's coldest temperature is the one that I'd work
   out by hand, to within the solver's tolerance, whatever the size of the cells.
8. In `bridges`, each row's U-value, surface and risk are exactly what `solve` finds for my file with
   that part's lines deleted.
9. `bridges` gives no figure from a wall that didn't settle, and says NOT SETTLED first if any didn't.
10. Names change nothing in `solve`'s report.
11. With `humidity` set to `--brief`'s humidity limit, if that's 1% or more, the full report finds no
    condensation on the room's surface. At every higher whole percentage, it finds some.
12. A settled wall's leaks are exactly the stretches that pass over 1.5 times the sound wall's heat.
    None is blamed on a material that insulates as well as the sound wall does there.
13. Parts with different names are never merged.

## Other rules
- In choosing the sound wall, two resistances tie if they agree to one part in a trillion, so that
  rounding can't decide it.
- A place that's exactly at the dew point isn't a risk.
- A vapor barrier clears no marks behind it.
- One cell at risk marks its whole character on the map, whose shade is the mean of its cells'
  centers. The map has at most 20 lines, so its depth isn't to the scale of its width.
- A label never moves its line of the map. A depth drops the decimals that don't fit, and a heat flow
  that's too long goes on the right.
- No figure that rounds to zero has a minus sign, in any report or on the map.
- A material's share below the dew point is rounded up, so a small risk never shows as none.
- If it's warmer outdoors, the report gives a heat gain.
- The sweeps may start from a coarser mesh's answer. Every mesh is solved by red-black
  over-relaxation, and once the sweeps of the wall's own cells begin, nothing else changes them.
- Choosing the cell's size is up to the user, and so is trying larger cells when more sweeps don't help.
- `--max-sweeps` limits the sweeps of the wall's own cells, and of each coarser mesh separately.
- In `solve`, a wall that didn't settle still gets its whole report, with a warning at each end. With
  `--brief`, it gets one line that says NOT SETTLED and has no figures. Both exit with 1.
- In `bridges`, if the layers alone don't settle, `all parts` is still last, and its psi is `?` too.
- The marks that change the direction of text count as control characters, in a part's name as in a
  material's.
- A table's entries are measured in a terminal's columns, so a wide character counts as two.
- A repeated stud is cut off at the wall's end. The first stud, and every patch, has to fit.
- A line, and its comment, ends at any of Unicode's line endings, such as a carriage return alone.
- A setting can't be given twice, and a material can't take a name that's in use or built in.
- Numbers outside these ranges are refused: indoors -45 to 60 °C (where the dew point's formula
  holds), outdoors -273.15 to 1000 °C, humidity 0.01 to 100%, conductivity 0.0001 to 10,000, films
  0 to 10, and lengths up to 100 m, in steps of 0.001 mm. Only memory limits the number of cells.
