#!/bin/sh
# Compares many rows beside one long one. Each command takes a few seconds at most, but minutes if it
# reads the long row again for each of the others.
set -eu

# Prints a table whose one row comes after all the others, and has a cell of $1 bytes.
long_row() {
  printf 'sku,note\nterms,'
  head -c "$1" /dev/zero | tr '\0' x
  echo
}

# Prints a table of $1 rows, each with a cell of $2 bytes.
many_rows() {
  echo sku,note
  seq -f "sku%07.0f,$(head -c "$2" /dev/zero | tr '\0' d)" "$1"
}

# The rest of the arguments are a command, which has to print $1 lines in time.
prints() {
  count=$1
  shift
  timeout 20 "$PROGRAM" db "$@" > printed
  [ "$(wc -l < printed)" -eq "$count" ]
}

long_row 300000 > items.csv
"$PROGRAM" db init items.csv
"$PROGRAM" db start a
many_rows 1000000 3 | "$PROGRAM" db load a items -
prints 1 conflicts a
prints 1 rebase a
rm -r db

long_row 1000000 > items.csv
"$PROGRAM" db init items.csv
"$PROGRAM" db start a
many_rows 100000 800 | "$PROGRAM" db load a items -
prints 100000 changes a
prints 100000 changes a --own
prints 100000 changes base --against a
