#!/bin/sh
# Runs the built program, $PROGRAM, on three pools of 30 questions with a dozen rates. Each pool has a
# section, and one more offers a choice from them all. Such a plan may take half a minute at most.
# Scripts run side by side, so this limits the processor's time and not the clock's.
set -eu
. "$(dirname "$0")/helpers.sh"

# Takes how many to draw from each pool, and prints the luck table's row.
luck() {
  pools_exam pools=3 size=30 marks=1 own="draw $1" free='draw 10; answer 5' place=3 > free.exam
  (ulimit -t 30 && "$PROGRAM" free.exam) | tr -s ' ' | grep '^All [^(]'
}

test "$(luck 9)" = "All 0.9% 52.6% 99.6% 0.0% 8.9%"
test "$(luck 8)" = "All 0.8% 51.9% 99.6% 0.0% 9.3%"
test "$(luck 10)" = "All 1.0% 53.3% 99.6% 0.0% 8.5%"
