# Notes

## Open questions about the spec
None.

## Rules that must always hold
1. The temperatures are exactly those of a plain cell-by-cell solver that does the same arithmetic
   in the same order.
2. When the report says that my wall settled, the heat entering from the room equals the heat
   leaving outdoors, to within one part in a million.
3. If any wall didn't settle, the report says NOT SETTLED first, before any figure. `--brief` and
   `bridges` give no figure from such a wall.
4. Every place that's colder than the indoor dew point shows as a risk, and no other does. So a
   character is marked exactly when it stands for such a place, however small the map is drawn, and a
   material says "none" exactly when it has no such place. README.md says what a cell's places are.
5. The wall that's solved is the wall that I described. No thin part is rounded away, and a line
   that can't be followed is refused.
6. In a settled wall of plain layers, each material's coldest temperature is the one that I'd work
   out by hand, to within the solver's tolerance, whatever the size of the cells.
7. In `bridges`, each row's U-value, surface and risk are exactly what `solve` finds for my file with
   that part's lines deleted.
8. Parts with different names are never merged, and names change nothing in `solve`'s report.
9. With `humidity` set to `--brief`'s humidity limit, if that's 1% or more, the full report finds no
   condensation on the room's surface. At every higher whole percentage, it finds some.
10. A settled wall's leaks are exactly the stretches that pass over 1.5 times the sound wall's heat.
    None is blamed on a material that insulates as well as the sound wall does there.

## Other rules
Reading a wall:
- A line, and its comment, ends at any of Unicode's line endings, such as a carriage return alone.
- A setting can't be given twice, and a material can't take a name that's in use or built in.
- A material's name can't have control characters either. In any name, the marks that change the
  direction of text count as control characters.
- The first stud of a line, and every patch, has to fit in the wall. A repeated stud is cut off at the
  wall's end.
- Numbers outside these ranges are refused: indoors -45 to 60 °C (where the dew point's formula
  holds), outdoors -273.15 to 1000 °C, humidity 0.01 to 100%, conductivity 0.0001 to 10,000, films
  0 to 10, and lengths up to 100 m, in steps of 0.001 mm. Only memory limits the number of cells.

Solving it:
- Every coarser mesh is solved by red-black over-relaxation too. Once the sweeps of the wall's own
  cells begin, nothing else changes them.
- `--max-sweeps` limits the sweeps of the wall's own cells, and of each coarser mesh separately.
- In choosing the sound wall, two resistances tie if they agree to one part in a trillion, so that
  rounding can't decide it.

Reporting on it:
- In `solve`, a wall that didn't settle still gets its whole report, with a warning at each end.
- In `bridges`, if the layers alone don't settle, `all parts` is still last, and its psi is `?` too.
- A character's shade on the map is the mean of its cells' centers. The map has at most 20 lines, so
  its depth isn't to the scale of its width.
- A label never moves its line of the map. A depth drops the decimals that don't fit, and a heat flow
  that's too long goes on the right.
- A material's share below the dew point is rounded up, so a small risk never shows as none.
- No figure that rounds to zero has a minus sign, in any report or on the map.
- A table's entries are measured in a terminal's columns, so a wide character counts as two.
