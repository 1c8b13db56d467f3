#!/bin/sh
# Takes the built program, $PROGRAM, through a pricing trial on a real disk.
set -eu

printf 'sku,kind,price\na,tool,9.50\nb,toy,4.00\n' > items.csv
"$PROGRAM" db init items.csv
"$PROGRAM" db start sale
"$PROGRAM" db start control
"$PROGRAM" db update sale items --where kind=tool --scale price=0.9
"$PROGRAM" db rows base items | diff items.csv -

printf -- '- items: a,tool,9.50\n+ items: a,tool,8.55\n' > expected
"$PROGRAM" db changes sale | diff expected -

# One command can feed another on the same database.
"$PROGRAM" db rows control items | "$PROGRAM" db load control backup -

"$PROGRAM" db accept sale
sed 's/9.50/8.55/' items.csv > expected
"$PROGRAM" db rows base items | diff expected -
"$PROGRAM" db rows control items | diff items.csv -
"$PROGRAM" db rows control backup | diff items.csv -

"$PROGRAM" db discard control
[ "$(ls db | tr '\n' ' ')" = 'database manifest readers.0 readers.1 ' ]

# However a path with no name of its own is spelled, init says what to do, and makes nothing.
mkdir empty
before=$(ls -A . empty)
for start in '' ./ ../ empty/ empty// empty/../ missing/ "$PWD/"; do
  for end in . .. ../ ..//; do
    status=0
    message=$("$PROGRAM" "$start$end" init items.csv 2>&1) || status=$?
    case "$status $message" in
      '1 '*'name a new folder'*) ;;
      *) echo "$start$end: $status $message"; exit 1 ;;
    esac
  done
done
[ "$(ls -A . empty)" = "$before" ]
