#!/bin/sh
# Solves 1,000 seeds on all seven floors, and replays the 7,000 games. That takes a few hundredths of
# a second, so the limit only catches a collapse in speed.
set -e
"$PROGRAM" solve 0 --count 1000 > games
start=$(date +%s)
"$PROGRAM" replay games > results
test $(($(date +%s) - start)) -le 15
test "$(grep -c ' hidden on turn ' results)" -eq 7000
test "$(wc -l < results)" -eq 7000

# With --turns, the same results each come after a line for every one of their turns.
"$PROGRAM" replay games --turns > turns
grep -v '^turn ' turns | cmp - results
awk '$1 == "turn" { wrong += $2 != ++turn; next } { wrong += $6 != turn; turn = 0 }
  END { exit wrong > 0 }' turns

# Problems keep their places among the results when both go to one file.
printf '1 1\n1 9\n2 1\n' > mixed
"$PROGRAM" replay mixed > both 2>&1 || test $? -eq 1
test "$(cut -c1-3 both | tr '\n' ,)" = '1 1,col,2 1,'
"$PROGRAM" replay mixed > results 2> problems || test $? -eq 1
test "$(cut -c1-3 results problems | tr '\n' ,)" = '1 1,2 1,col,'

# They do in a pipe too, over many batches, while its reader falls behind.
awk '{ print (NR % 3 == 0 && NR % 10000 < 3000) ? "1 9" : NR " 1" }' games games games games > mixed
"$PROGRAM" replay mixed --explain 2>&1 | { sleep 1; cat; } > both
awk '($1 == "collector:" ? $3 + 0 : $1) != NR { wrong = 1 } END { exit wrong || NR != 28000 }' both
