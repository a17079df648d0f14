#!/bin/sh
# Runs each command on a large catalog, a long spec and a long file of values.
set -eu
unset VISUAL
export TMPDIR="$PWD" XDG_STATE_HOME="$PWD/state"

mkdir -p data/labels data/features
awk 'BEGIN {
  print "feature,entity,delay"
  for (i = 0; i < 100000; i++) print "f" i "," (i % 2 ? "shop" : "user") ",0s"
}' > data/catalog.csv
awk 'BEGIN {
  print "user,label_time,label"
  for (i = 0; i < 10000; i++) print "u" i ",2026-03-15T00:00:00Z,1"
}' > data/labels/churn.csv

# Each user has a value for each day from the 1st to the 28th, in each of seven years.
awk 'BEGIN {
  print "id,time,value"
  for (year = 2023; year < 2030; year++) for (day = 1; day <= 28; day++) for (i = 0; i < 10000; i++)
    printf "u%d,%d-03-%02dT00:00:00Z,%d\n", i, year, day, day
}' > data/features/f0.csv

printf '%s\n' 'labels churn' 'key user' 'add f0 window 30d delay 1d' 'preview 10000' \
  'add f0 window 1h delay 1h' 'preview 10000 near' | "$PROGRAM" data one.join > out
test "$(grep -cx '  f0  14  stamped 2026-03-14T00:00:00Z' out)" = 10000
test "$(grep -cx '  f0  -  no value in the window; nearest is 15, stamped 2026-03-15T00:00:00Z' out)" = 10000

awk 'BEGIN {
  print "labels churn\nkey user"
  for (i = 0; i < 100000; i += 2) {
    if (i < 99998) print "# why f" i " is here"
    print "add f" i " window 7d delay 0s ends label"
  }
  for (i = 0; i < 100000; i++) print "# left out: " i
}' > expected
cp expected long.join
printf '%s\n' features edit 'remove f99998' 'add f99998 window 7d delay 0s' save |
  EDITOR=true "$PROGRAM" data long.join > out
test "$(grep -c '^f[0-9]*[02468] *delay 0s$' out)" = 50000
cmp expected long.join
