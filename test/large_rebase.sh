#!/bin/sh
# One trial reprices a million rows while its sibling counts 5,000. Both are accepted, in each order.
set -eu
. "$(dirname "$0")/catalog.sh"

catalog 1 5 > products.csv
catalog 2 120 > after

accept_in_order() {
  "$PROGRAM" db init products.csv
  "$PROGRAM" db start sale
  "$PROGRAM" db start counts
  "$PROGRAM" db start above --on "$2"
  "$PROGRAM" db update sale products --scale price=2
  "$PROGRAM" db update counts products --where category=c7 --set stock=120
  [ "$("$PROGRAM" db changes counts --own | wc -l)" -eq 10000 ]

  "$PROGRAM" db accept "$1"
  [ "$("$PROGRAM" db rebase "$2")" = "rebased $2 on base" ]
  "$PROGRAM" db accept "$2"
  "$PROGRAM" db rows base products | cmp after -
  "$PROGRAM" db rows above products | cmp products.csv -
  rm -r db
}

accept_in_order sale counts
accept_in_order counts sale
