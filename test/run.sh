#!/bin/sh
# Tests the output and exit codes of the built program, $PROGRAM. It runs in an empty folder.
set -eu
here=$(dirname "$0")

# Runs a command, saves what it prints in the files out and err, and checks its exit code.
expect_exit() {
  expected_code=$1
  shift
  code=0
  "$@" > out 2> err || code=$?
  if [ "$code" != "$expected_code" ]; then
    echo "$*: expected exit code $expected_code, but got $code: $(cat err)"
    exit 1
  fi
}

expect_text() {
  grep -qF -- "$2" "$1" || { echo "expected '$2' in $1, but got: $(cat "$1")"; exit 1; }
}

# The sample settles in a few thousand sweeps, and its flaws are found.
expect_exit 0 "$PROGRAM" solve "$here/../walls/sample.wall" --max-sweeps 3000
expect_text out 'in 100,000 cells'
expect_text out '29.54 W per meter'
expect_text out '19%  air_void, softwood'
expect_text out '29%  steel, air_void'
expect_text out 'RISK from 1110 to 1210 mm'

# The report is the same on any number of cores.
cp out all_cores
for cores in 1 3; do
  expect_exit 0 env STET_CORES=$cores "$PROGRAM" solve "$here/../walls/sample.wall"
  cmp all_cores out
done

# Each row of bridges is what solve says without that part's lines, on a wall that's large enough to
# start from coarser meshes.
expect_exit 0 "$PROGRAM" bridges "$here/../walls/sample.wall"
expect_text out '29.54 W per meter'
cp out costs
for part in studs gap post 'all parts'; do
  if [ "$part" = 'all parts' ]; then lines='^(stud|patch) '; else lines=" as $part\$"; fi
  grep -Ev "$lines" "$here/../walls/sample.wall" > shorter.wall
  expect_exit 0 "$PROGRAM" solve shorter.wall
  u_value=$(awk '/^U-value/ { print $2 }' out)
  coldest=$(awk '/^RISK|^None. Its coldest/ { print $(NF - 1) }' out | LC_ALL=C sort -n | head -n 1)
  if grep -q '^RISK' out; then risk=RISK; else risk=dry; fi
  grep "^$part " costs | tr -s ' ' > row
  expect_text row " $u_value $coldest °C $risk"
done

# The sample's surface is dry at its humidity limit, and wet just above it.
expect_exit 0 "$PROGRAM" solve "$here/../walls/sample.wall" --brief
expect_text out 'Heat loss 29.54 W/m, '
limit=$(sed 's/.*humidity limit \([0-9]*\)%: RISK$/\1/' out)
sed "s/^humidity .*/humidity $limit/" "$here/../walls/sample.wall" > humid.wall
expect_exit 0 "$PROGRAM" solve humid.wall
expect_text out 'None. Its coldest spot'
sed "s/^humidity .*/humidity $((limit + 1))/" "$here/../walls/sample.wall" > humid.wall
expect_exit 0 "$PROGRAM" solve humid.wall
expect_text out 'RISK from'

# Four times as many cells give nearly the same answer.
sed 's/^cell 2/cell 1/' "$here/../walls/sample.wall" > fine.wall
expect_exit 0 "$PROGRAM" solve fine.wall --max-sweeps 6000
expect_text out 'in 400,000 cells'
expect_text out '29.56 W per meter'

# This one has answers that come from outside the project.
expect_exit 0 "$PROGRAM" solve "$here/aluminum_roof.wall"
expect_text out '9.49 W per meter'
expect_text out 'Its coldest spot is 16.8 °C'

expect_exit 1 "$PROGRAM" solve "$here/../walls/sample.wall" --max-sweeps 500
expect_text out 'NOT SETTLED after 500 sweeps'

# A wall that's far too large for memory says so at once.
sed 's/^cell 2/cell 0.001/' "$here/../walls/sample.wall" > huge.wall
for command in solve 'solve --brief' bridges; do
  expect_exit 102 "$PROGRAM" $command huge.wall
  expect_text err 'out of memory'
done

if [ -w /dev/full ]; then
  for command in solve 'solve --brief' bridges; do
    expect_exit 3 sh -c '"$PROGRAM" "$@" > /dev/full' sh $command "$here/../walls/sample.wall"
    expect_text err 'output was lost'
  done
fi

expect_exit 2 "$PROGRAM" solve missing.wall
expect_text err 'no such file or folder'

expect_exit 0 "$PROGRAM" materials
expect_text out mineral_wool

expect_exit 0 "$PROGRAM" --help
expect_text out usage
