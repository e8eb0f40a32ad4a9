#!/bin/sh
# Runs the built program, $PROGRAM, on plans with a section for each of a few large pools, and a free
# choice. Each is too costly by one route but not by the other, so none may be refused.
set -eu
. "$(dirname "$0")/helpers.sh"

report() {
  pools_exam marks=1 group='covered t' "$@" > pools.exam
  "$PROGRAM" pools.exam --exact | cksum
}

# These checksums are of the whole reports, drawn by the costly route with the limit on memory lifted.
test "$(report pools=2 size=48 own='draw 21' free='draw 10; answer 2' place=0)" \
  = "2461708166 2492"
test "$(report pools=3 size=40 own='draw 9' free='draw 9; answer 5' place=1)" \
  = "3414988638 2194"

# Here the costly route looks quicker, so it's tried first.
test "$(report pools=2 size=50 own='draw 20' free='draw 10; answer 5' place=2)" \
  = "3545915567 2596"
