#!/bin/sh
# Plays a whole year through the built program, $PROGRAM.
set -eu

{
  printf 'wire c %s\n' a b d e f
  echo 'route all all via c'
  yes run | head -n 12
  echo quit
} > orders

"$PROGRAM" --seed 1 < orders > first
"$PROGRAM" --seed 1 < orders > second
cmp first second
test "$(grep -c '^--- Report for' first)" = 12
grep -q '^=== The year is out ===$' first
test "$(tail -n 1 first)" = 'Ringing off. Goodbye.'
