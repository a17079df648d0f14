#!/bin/sh
# Builds a spec by piping commands to the built program, and then checks it with no input.
set -eu
export XDG_STATE_HOME="$PWD/state"

mkdir -p data/labels data/features
printf 'feature,entity,delay\nspend,user,1h\n' > data/catalog.csv
printf 'user,label_time,label\nann,2026-03-01T12:00:00Z,1\n' > data/labels/churn.csv

code=0
"$PROGRAM" data my.join > out 2> err <<'END' || code=$?
labels churn
key user
add spend window 7d delay 1h
add spend window 7d delay 1h ends label+1s
save
END
test "$code" = 1
grep -qx 'LEAK: the window of spend ends 1s after the label time' err
grep -qx 'add spend window 7d delay 1h ends label-1h' my.join
grep -qx 'key user' state/joinspec/history

# With no input, it checks the saved spec.
"$PROGRAM" data my.join < /dev/null > out
cat my.join | "$PROGRAM" data /dev/fd/3 3<&0 < /dev/null > out
code=0
"$PROGRAM" data typo.join < /dev/null 2> err || code=$?
test "$code" = 1
grep -qx 'error: typo.join: no such file or folder' err
