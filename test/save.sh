#!/bin/sh
# Checks that $PROGRAM saves over nothing by accident, on a real disk.
set -eu

printf 'blade 3\nwood Oak\nstock 2440\n1 x 700 Stile\n' > job

# Takes a part of the message, and then the options.
is_refused() {
  message=$1
  shift
  code=0
  "$PROGRAM" job "$@" > out 2> error || code=$?
  test "$code" = 2
  test ! -s out
  grep -q "$message" error
}

# The shell has just made this file, for the printed plan.
is_refused 'out is already there' --save-rack out

printf 'wood Oak\n1 x 1500\n' > rack
cat job rack > inputs
mkdir folder
ln -s nowhere broken_link
ln -s rack rack_link
ln job job_link

for name in folder broken_link rack_link; do
  is_refused "$name is already there" --save-rack "$name"
done

for name in job_link rack_link folder/../rack; do
  is_refused 'give it another name' --rack rack --save-rack "$name"
  is_refused 'give it another name' --rack rack --save-rack "$name" --replace
done

test ! -e nowhere
cat job rack | cmp - inputs

# This plan is too long for a pipe to hold, so the tool can't save before it's all been read.
printf 'blade 3\nwood Oak\nstock 2440\n2000 x 2100 Stile\n' > job
"$PROGRAM" job --rack rack --tries 1 > plan

# Runs the first argument once the plan has begun to print. The rest are options.
run_with_change() {
  change=$1
  shift
  {
    code=0
    "$PROGRAM" job --rack rack --tries 1 "$@" 2> error || code=$?
    echo "$code" > code
  } | {
    read -r heading
    eval "$change"
    echo "$heading"
    cat
  } > out
  cmp plan out
}

# However the name comes to mean an input, that input is left as it is.
cp job old_job
cp rack old_rack
for input in job rack; do
  for change in \
    'ln -s ../$input to/next' \
    'ln $input to/next' \
    'mv $input to/next' \
    'mv $input to/moved; ln -s moved to/next' \
    'mv $input to/next; ln -s to/next $input' \
    'cp $input edited; mv edited $input; ln -s ../$input to/next' \
    'rmdir to; ln -s folder to; ln -s ../$input folder/next'
  do
    for flag in --replace ''; do
      rm -rf job rack to folder/next
      cp old_job job
      cp old_rack rack
      mkdir to
      run_with_change "$change" --save-rack to/next $flag
      cmp "old_$input" to/next
      test "$(cat code)" = 3
      grep -qx "cutlist: the rack wasn't saved: --save-rack would now replace $input" error
    done
  done
done

# Any other file that appears is replaced, even a copy of the rack.
run_with_change 'cp rack next' --save-rack next --replace
test "$(cat code)" = 0
grep -qx '2000 x 337' next
