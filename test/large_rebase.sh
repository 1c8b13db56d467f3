#!/bin/sh
# One trial reprices a million rows while its sibling counts 5,000. Both are accepted, in each order.
set -eu

# Prints the catalog, with each price multiplied by $1, and a stock of $2 in one category.
catalog() {
  awk -v factor="$1" -v counted="$2" 'BEGIN {
    print "sku,name,category,price,stock"
    for (i = 0; i < 1000000; i++) {
      cents = (100 + i % 9000) * factor
      printf "SKU%07d,Product number %d,c%d,", i, i, i % 200
      printf "%d.%02d,%d\n", int(cents / 100), cents % 100, i % 200 == 7 ? counted : 5
    }
  }'
}

catalog 1 5 > products.csv
catalog 2 120 > after

accept_in_order() {
  "$PROGRAM" db init products.csv
  "$PROGRAM" db start sale
  "$PROGRAM" db start counts
  "$PROGRAM" db start above --on "$2"
  "$PROGRAM" db update sale products --scale price=2
  "$PROGRAM" db update counts products --where category=c7 --set stock=120
  [ "$("$PROGRAM" db changes counts --own | wc -l)" -eq 10000 ]

  "$PROGRAM" db accept "$1"
  [ "$("$PROGRAM" db rebase "$2")" = "rebased $2 on base" ]
  "$PROGRAM" db accept "$2"
  "$PROGRAM" db rows base products | cmp after -
  "$PROGRAM" db rows above products | cmp products.csv -
  rm -r db
}

accept_in_order sale counts
accept_in_order counts sale
