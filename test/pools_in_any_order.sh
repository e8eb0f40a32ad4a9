#!/bin/sh
# Runs the built program, $PROGRAM, on ten pools of ten questions with a dozen rates. Each pool has a
# section, and one more offers a choice from them all, first, in the middle or last.
set -eu
. "$(dirname "$0")/helpers.sh"

# This was worked out apart from the program, in Python's exact fractions, by the method of
# src/pool_model.tests.
chance=1570323955277805435286748018345291510194565813957295259177/2128178367387014434652160000000000000000000000000000000000

for place in 0 5 10; do
  pools_exam pools=10 size=10 marks=2 own='draw 3; answer 2' free='draw 6; answer 3' place=$place \
    > pools.exam
  timeout 60 "$PROGRAM" pools.exam --exact > out
  grep -qxF "Worst placed under it: All, at $chance" out
done
