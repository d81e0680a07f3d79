# Reviews

## 2027-01-07, at a2da52f
**No bug found.**

### What I tried
- 3,000 random walls against a direct solver written for this review. The U-value, the wet stretches,
  each material's coldest place and share, and the `--brief` line all agreed. So did every row of
  `bridges`, which I ran on about a third of them.
- 700 plausible walls with metal studs, sheets and posts, and 2,000 of plain layers. All settled, the
  slowest in 44,208 sweeps. A foil in 0.01 mm cells didn't, and its report said so.
- 1,500 walls at the ends of the ranges for conductivity, films, humidity, `--max-sweeps` and
  `--map-width`. There was no panic and no NaN, and NOT SETTLED always went with exit code 1.
- Odd numbers, names and encodings, an empty file, the same wall twice, a report piped back in, equal
  temperatures, and terminals of five kinds, whose marks matched the plain map's.
- One cell, a wall 100 m wide, 5,000 patches of 5,000 materials (0.6 s) and 6.4 million cells (9 s).

### For the owner to decide
Each of these could be what you want, but could mislead a user, and the report gives no warning. The
walls have `indoor 20`, `outdoor -15` and `humidity 50` unless they say otherwise, and a `;` here
stands for a new line.

1. **Large cells can call a wet wall dry.** Take `width 600; layer plasterboard 10;
   layer mineral_wool 100; stud steel 10 at 300; layer osb 10`. With `cell 10`, `--brief` gives U-value
   0.482, 9.7 °C, a limit of 51% and `dry`. With `cell 1` it gives 0.514, 9.2 °C, 49% and `RISK`. Both
   have settled. Should the report advise smaller cells when a metal part is only a cell or two wide?
2. **A stud `at 0` is solved as one of twice the width, at twice the spacing,** if the section holds
   one bay. Take `width 400; cell 1; layer plasterboard 12; layer mineral_wool 100;
   stud steel 2 at 0 every 400; layer osb 12`. It gives U-value 0.432 and 12.1 °C. The same studs
   `at 200` give 0.501 and 13.1 °C, so the first has 14% less heat loss. That follows from the mirrored
   ends in NOTES.md, but README.md doesn't mention them, and `at 0` is a natural thing to write.
3. **A `#` inside a name begins a comment, so two parts become one.** Take `width 800; cell 10;
   layer plasterboard 10; layer mineral_wool 100; stud steel 10 at 200 as post#1;
   stud softwood 40 at 600 as post#2; layer osb 10`. `bridges` gives one row, `post`, with 2 pieces,
   which saves 4.01 W/m. As `post1` and `post2` they save 3.10 and 0.92. README.md says that a name is
   "any one word without control characters", and never says where a comment may begin.
4. **A surface below freezing is called dry where frost would form.** Take `outdoor -25;
   humidity 15.5; width 100; cell 10; layer concrete 100`. It gives -6.6 °C and `dry`. The dew point is
   -7.0 °C, but the frost point is -6.2 °C. NOTES.md chooses liquid water, and README.md doesn't say so.
5. **`solve` can list no leak where one part costs most of the heat.** Take `width 600; cell 2;
   layer concrete 200; layer eps 200; stud steel 10 at 300; layer render 10`. Its leaks are "None",
   while `bridges` gives the steel 78%. You asked for `bridges` for this reason, but neither the report
   nor README.md's account of the leaks sends a user there.

## 2027-01-07, a second review, at 2e1887d
**No bug found.** I looked where the review above didn't, and its five cases are still open.

### What I tried
- 2,000 random walls against a new direct solver, 428 of them with over 8,000 cells. At widths from 10
  to 1,000, the map's shades, marks, labels, bars and ruler all agreed, and so did the list of leaks.
  The sample's colored shades matched its plain ones in terminals of six widths.
- 600 walls, many with metal in them, each in cells of 2, 1 and 0.5 mm. All settled, the slowest in
  45,268 sweeps. Also 70 narrow walls in cells down to 0.01 mm, which led to case 8.
- A wall read through a link, a slow pipe and `/dev/stdin`, odd paths, closed input and output, and
  repeated or malformed options.
- The sample cut short at each byte. It's refused or solved as far as it goes, since a file has no last
  line that could be missed.
- Saturated air on a hot day, parts that hide or repeat each other, names that look alike, a slanting
  brace of 200 patches (1.6 s), `bridges` on 200 parts (14 s) and 4 billion cells (out of memory at once).

### For the owner to decide
The walls are written as above. Each answer follows NOTES.md or README.md, but could mislead a user.

6. **Adding insulation can turn nearly the whole wall into a leak.** Take `width 1200; cell 2;
   layer plasterboard 12; layer mineral_wool 100; stud softwood 38 at 280 every 600; layer osb 12`.
   Its leaks are the two studs. Add a small vacuum panel, with `material vip 0.007;
   patch vip along 50 to 150 depth 12 to 52`. The heat loss falls, but the leaks are now 0 to 60 mm and
   142 to 1200 mm, through `mineral_wool`, and the studs can't be picked out. Should a leak be judged
   against the wall's usual spot, and not its best one?
7. **A leak can be blamed on a material that has no part in it.** Take `width 1200; cell 2;
   layer plasterboard 12; layer mineral_wool 100; stud steel 2 at 280 every 600; layer osb 12;
   layer air_gap 24; stud softwood 50 at 0 every 400; layer brick 102`. Both leaks are through
   `steel, air_gap`. Without the softwood battens they have the same places and figures, and are through
   `steel` alone. So a renovator could fill a drainage gap that isn't at fault.
8. **More sweeps don't always help, though the report advises them.** Take `width 0.4; cell 0.1;
   layer polyiso 100; layer aluminum 20; layer polyiso 100`. With `--max-sweeps 5000000` it's still NOT
   SETTLED after 86 s, though its two printed flows are equal and its U-value, 0.113, is right by hand.
   With `width 10; cell 0.5` it settles in 0.3 s. I only saw this in cells of 0.1 mm or less. `--brief`
   and `bridges` advise only more sweeps, and not larger cells.
9. **A stud that's cut off by the wall's end lowers `psi each`.** Take `width 400; cell 1;
   layer plasterboard 12; layer mineral_wool 100; stud softwood 38 at 181 every 400; layer osb 12`.
   It gives 0.025. With `width 600`, the same studs give 0.018, since half a stud counts as a whole
   piece. Your ticket asked for that count, but README.md doesn't warn that it changes psi.

## What the owner decided
All nine cases are settled. Cases 3, 5, 6 and 7 were faults, and are fixed. The answers in the others
stay as they are: README.md warns of 1, 2, 4 and 9, and trying larger cells in 8 is up to the user.
