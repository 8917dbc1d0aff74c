#!/bin/sh
# Tries the built program, $PROGRAM, through a real pipe.
set -eu

printf 'read bell\nquit\n' | "$PROGRAM" > out
grep -q 'was hardly in it at all' out

"$PROGRAM" --help | grep -q usage
