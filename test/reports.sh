#!/bin/sh
# Compares whole reports on full-size walls with those in reports/. They leave out the line that
# counts the sweeps, since tuning the solver changes that.
set -eu
here=$(dirname "$0")

sed 's/^cell 2/cell 1/' "$here/../walls/sample.wall" > fine.wall
for wall in "$here"/../walls/*.wall "$here/aluminum_roof.wall" fine.wall; do
  "$PROGRAM" solve "$wall" > report
  grep -v '^Solver' report | diff "$here/reports/$(basename "$wall" .wall).txt" -
done
