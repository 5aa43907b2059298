#!/bin/sh
# Checks that $PROGRAM saves over nothing by accident, on a real disk.
set -eu

printf 'blade 3\nwood Oak\nstock 2440\n1 x 700 Stile\n' > job

# Takes a part of the message, and then the options.
is_refused() {
  message=$1
  shift
  code=0
  "$PROGRAM" job "$@" > out 2> error || code=$?
  test "$code" = 2
  test ! -s out
  grep -q "$message" error
}

# The shell has just made this file, for the printed plan.
is_refused 'out is already there' --save-rack out
