#!/bin/sh
# Reprices a million rows, and kills the fold again and again while reads go on beside it.
set -eu
. "$(dirname "$0")/catalog.sh"

check_reads() {
  "$PROGRAM" db rows base products | cmp after -
  "$PROGRAM" db rows control products | cmp products.csv -
}

catalog 1 > products.csv
catalog 2 > after
"$PROGRAM" db init products.csv
cp db/database backup
"$PROGRAM" db start sale
"$PROGRAM" db start control
"$PROGRAM" db update sale products --scale price=2
[ "$("$PROGRAM" db changes sale | wc -l)" -eq 2000000 ]
"$PROGRAM" db rows base products | cmp products.csv -

"$PROGRAM" db accept sale --steps 0
for _ in 1 2 3; do
  # The steps are so small that the fold is still running when the reads end.
  "$PROGRAM" db accept sale --step-size 1 &
  fold=$!
  trap 'kill -9 $fold' EXIT
  check_reads
  trap - EXIT
  kill -9 $fold
  wait $fold || [ $? -eq 137 ]
  "$PROGRAM" db accept sale --steps 3
done

[ "$("$PROGRAM" db accept sale)" = 'accepted sale' ]
check_reads

# A copy of the whole folder works, but not with the database's file from before the fold.
cp -R db copied
"$PROGRAM" copied rows base products | cmp after -
mv backup copied/database
status=0
"$PROGRAM" copied rows base products > shown 2> message || status=$?
[ "$status" -eq 1 ]
[ ! -s shown ]
grep -q '"copied/database" is damaged' message
