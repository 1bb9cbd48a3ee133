#!/bin/sh
# Solves 1,000 seeds on all seven floors, and replays the 7,000 games. That takes about a second, so
# the limit only catches a collapse in speed.
set -e
"$PROGRAM" solve 0 --count 1000 > games
start=$(date +%s)
"$PROGRAM" replay games > results
test $(($(date +%s) - start)) -le 15
test "$(grep -c ' hidden on turn ' results)" -eq 7000
test "$(wc -l < results)" -eq 7000
