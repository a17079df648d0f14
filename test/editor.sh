#!/bin/sh
# Edits a spec with real programs as the editor.
set -eu
unset VISUAL
export TMPDIR="$PWD" XDG_STATE_HOME="$PWD/state"

mkdir -p data/labels
printf 'feature,entity,delay\nspend,user,1h\nlogins,user,0s\n' > data/catalog.csv
printf 'user,label_time,label\n' > data/labels/churn.csv

# Usage: session EXIT_CODE EDITOR_SCRIPT COMMAND...
session() {
  expected=$1
  printf '%s\n' "$2" > editor
  shift 2
  code=0
  printf '%s\n' 'labels churn' 'key user' 'add spend window 7d delay 1h' "$@" |
    EDITOR='sh ./editor' "$PROGRAM" data my.join > out 2> err || code=$?
  [ "$code" = "$expected" ] || { echo "exit code $code after $*"; cat err; exit 1; }
}

has() { grep -qxF -- "$2" "$1" || { echo "expected '$2' in $1:"; cat "$1"; exit 1; }; }
lacks() { if grep -qF -- "$2" "$1"; then echo "unexpected '$2' in $1"; exit 1; fi; }

# An accepted edit replaces the spec.
session 0 'printf "# live\nadd logins window 24h delay 0s\n" >> "$1"' edit show
has out '# live'
lacks out '#:'
has out 'add spend window 7d delay 1h ends label-1h'
has out 'add logins window 1d delay 0s ends label'

# A typo doesn't hide a leak, and nothing changes until the draft is dealt with.
session 1 'printf "oops\nadd logins window 1d delay 0s ends label+5m\n" >> "$1"' \
  edit 'remove spend' show discard 'remove spend'
has err 'error: line 6: expected labels, key or add'
has err 'LEAK: the window of logins ends 5m after the label time'
has out 'add spend window 7d delay 1h ends label-1h'
lacks out logins
test "$(grep -c 'the draft was refused' err)" = 2
test "$(tail -n 1 out)" = 'churn by user: 0 features'

# The next edit gets the refused text and the reason, and can mend it.
session 1 'if grep -q "^#: LEAK" "$1"; then sed "s/label+/label-/" "$1" > mended; cat mended > "$1"
  else echo "add logins window 1d delay 0s ends label+5m" >> "$1"; fi' edit edit show
has out 'add logins window 1d delay 0s ends label-5m'

# Emptying the editor, apart from its notes, calls the edit off.
session 1 'grep "^#:" "$1" > notes; cat notes > "$1"' edit show 'remove spend'
test "$(cat err)" = 'error: the edit was empty, so nothing has changed'
has out 'add spend window 7d delay 1h ends label-1h'

# An editor that fails changes nothing, and what it wrote is kept.
session 1 'echo "add logins window 1d delay 0s" >> "$1"; exit 1' edit show
lacks out logins
has "$(sed -n 's/.*what you wrote is in //p' err)" 'add logins window 1d delay 0s'

# A refused edit that's still a draft when the input ends is kept too.
session 1 'echo "add logins window 1d delay -5m" >> "$1"' edit
has "$(sed -n 's/.*what you wrote is in //p' err)" 'add logins window 1d delay -5m'
