#!/bin/sh
# Gives 100,000 orders in one month, takes back the first, and then the rest from the latest. That
# takes under a second, and would take many minutes if each plain undo went through them all.
set -eu

{
  printf '%s\n' 'hire c' 'wire a c'
  yes 'reserve a c' | head -n 99998
  printf '%s\n' 'undo 2' 'undo 1' orders
  yes undo | head -n 99999
  echo orders
} > orders

timeout 30 "$PROGRAM" --seed 1 < orders > out
grep -q "^You can't take back order 2: without it, order 3 " out
grep -qxF '1. wire a c ($80)' out
test "$(grep -c '^[0-9]*\. reserve a c$' out)" = 99998
test "$(tail -n 2 out)" = 'The order is taken back. The company has $900.
No orders stand this month.'
