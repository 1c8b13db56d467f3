#!/bin/sh
# Reprices a million rows and resets the trial: alone, and then between two layers that have changed.
set -eu
. "$(dirname "$0")/catalog.sh"

catalog 1 > products.csv

# What `space` says of the trial, after its name.
space_of() {
  "$PROGRAM" db space | awk -v name="$1" '$1 == name { print $2, $3, $4, $5 }'
}

"$PROGRAM" db init products.csv
"$PROGRAM" db start sale
"$PROGRAM" db update sale products --scale price=0.9
"$PROGRAM" db update sale products --scale price=1.111111111
[ "$(timeout 3 "$PROGRAM" db reset sale)" = 'reset sale' ]
[ "$(space_of sale)" = 'base 0 0 0' ]
"$PROGRAM" db rows sale products | cmp products.csv -

"$PROGRAM" db start other
"$PROGRAM" db start idle
"$PROGRAM" db update sale products --scale price=0.95
"$PROGRAM" db rows sale products > repriced
"$PROGRAM" db start above --on sale
"$PROGRAM" db update other products --scale price=2
"$PROGRAM" db accept other
"$PROGRAM" db reset sale
[ "$(space_of sale)" = "$(space_of idle)" ]
"$PROGRAM" db rows sale products | cmp products.csv -
"$PROGRAM" db rows above products | cmp repriced -
