#!/bin/sh
# Runs each example in README.md, and compares what it prints with what's shown. An example is an
# indented block that begins with "$ ", and any input that it's given ends at a line END.
set -eu
here=$(dirname "$0")

mkdir tmp
ln -s "$PROGRAM" tmp/heatleak
ln -s "$here/../walls" walls

# A blank line is only part of an example if more of the example follows it.
awk '
  /^    \$ / { name = "example" ++count; is_input = /<<END$/; print substr($0, 7) > (name ".sh"); next }
  /^[^ ]/    { name = ""; blanks = "" }
  name == "" { next }
  is_input   { print substr($0, 5) > (name ".sh"); is_input = $0 != "    END"; next }
  /^$/       { blanks = blanks "\n"; next }
             { print blanks substr($0, 5) > (name ".txt"); blanks = "" }
' "$here/../README.md"

for example in example*.sh; do
  sh "$example" > printed
  diff "${example%.sh}.txt" printed
done
