#!/bin/sh
# Restores a backup of a million rows while a command is writing, by renaming and by switching a link.
set -eu

{ echo sku,price; seq -f 'sku%07.0f,9.50' 1000000; } > items.csv
"$PROGRAM" original init items.csv
"$PROGRAM" original start keep
"$PROGRAM" original put keep items sku0000001 --set price=1.00
"$PROGRAM" original start sale
"$PROGRAM" original update sale items --scale price=2

# Runs the command in shop, and restores the backup as soon as the command has the writers' lock.
restore_during() {
  way=$1
  shift
  rm -rf shop mistake backup
  cp -a original backup
  cp -a original mistake
  if [ "$way" = link ]; then ln -s mistake shop; else mv mistake shop; fi
  "$PROGRAM" shop discard keep

  # These stand for slow readers, so the command can't end before the backup is restored.
  exec 8< shop/readers.0 9< shop/readers.1
  flock -s 8
  flock -s 9
  "$PROGRAM" shop "$@" 8<&- 9<&- &
  timeout 60 sh -c 'while flock -n shop true; do sleep 0.01; done'
  if [ "$way" = link ]; then ln -sfn backup shop; else mv shop mistake; mv backup shop; fi
  exec 8<&- 9<&-

  wait $!
  diff -r original shop/
}

for way in rename link; do
  restore_during $way update sale items --scale price=0.9
  "$PROGRAM" mistake rows sale items --where sku=sku1000000 | grep -qx sku1000000,17.10
  restore_during $way accept sale
  "$PROGRAM" mistake rows base items --where sku=sku1000000 | grep -qx sku1000000,19.00
done
