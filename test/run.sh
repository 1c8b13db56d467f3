#!/bin/sh
# Takes the built program, $PROGRAM, through a catalog's life on a real disk.
set -eu

printf 'sku,kind,price\na,tool,9.50\nb,toy,4.00\n' > items.csv
"$PROGRAM" db init items.csv
"$PROGRAM" db rows base items | diff items.csv -
