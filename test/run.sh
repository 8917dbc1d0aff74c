#!/bin/sh
# Tries the built program, $PROGRAM, with every whole branch of the six tales on every cut of theirs,
# and with a huge line.
set -eu

tales='bell ember spindle slate jug egg'

every_graft() {
  for trunk in $tales; do
    for last in 1 2 3 4 5 6; do
      echo "cut $trunk $last"
      for donor in $tales; do
        for first in 2 3 4 5 6 7; do echo "graft $donor $first"; done
      done
    done
  done
}

every_graft | "$PROGRAM" > out
count=$(grep -c '^The join takes' out)
test "$count" -gt 400

# Every story can be read, with each slot filled and no line wider than a terminal.
{ every_graft; seq "$count" | sed 's/^/read /'; echo orchard; } | "$PROGRAM" > out
test "$(grep -c '^====' out)" = "$count"
test "$(grep -c '__ \[' out)" = "$count"
if grep -E '[<>]|.{81}' out; then exit 1; fi

# The first graft reads the same, alone or after all the others.
printf 'cut bell 1\ngraft ember 2\nread 1\n' | "$PROGRAM" | tail -n 40 > alone
{ every_graft; echo 'read 1'; } | "$PROGRAM" | tail -n 40 > crowded
diff alone crowded

head -c 20000000 /dev/zero | tr '\0' x | "$PROGRAM" | grep -q "doesn't follow"

"$PROGRAM" --help | grep -q usage
