#!/bin/sh
# Each part of a command that can be repeated is given megabytes. The answers take a second or two
# in all, and would take minutes if the time grew faster than the line.
set -eu

repeated() { yes "$1" | head -n 1000000 | tr -d '\n'; }

{
  echo run
  repeated xx; echo
  echo "calls gossip $(repeated 'a ') 3"
  echo "route all all via $(repeated 'c ')"

  # These 279,936 alternatives are all different.
  printf 'route all all via'
  awk 'BEGIN {
    for (way = 0; way < 6 ^ 7; way++) {
      for (stop = 0; stop < 7; stop++) printf " %c", 97 + int(way / 6 ^ stop) % 6
      printf ","
    }
  }'
  echo
} > orders

timeout 30 "$PROGRAM" --seed 1 < orders > out
grep -q "^There's no command" out
grep -q '^Gossip day in January: 0 of' out
test "$(grep -c 'twice\.$' out)" = 2
