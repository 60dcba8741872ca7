#!/bin/sh
# Grows a network until December's scandal, which it meets with every possible detour: all 64, for
# each of the 30 pairs of villages.
set -eu

# Prints every way on from the villages in $1 that passes through at most four in all.
ways() {
  for next in a b c d e f; do
    case "$1" in *$next*) continue ;; esac
    printf '%s,' "$1 $next"
    if [ "${#1}" -lt 6 ]; then (ways "$1 $next"); fi
  done
}

until_december() {
  printf 'wire c %s 2\n' a b d e f
  echo 'route all all via c'
  for village in a b d e f a b d e f a; do
    printf 'hire c\nwire c %s\nrun\n' "$village"
  done
  printf 'wire %s\n' 'a b' 'b d' 'd e' 'e f' 'f a'
  echo "route all all via $(ways '')"
}

{ until_december; printf '%s\n' run 'calls gossip lost'; } | "$PROGRAM" --seed 1 > out

grep -q '^=== The year is out ===$' out
grep -q '^What if each exchange had tried only its first wired route' out

# Each lost call names what blocked all 65 of its routes, and none of those has a stop twice.
sed '1,/^The game is over/d' out > lost
calls=$(grep -c ' rings ' lost)
local_calls=$(grep -c '^ *[A-F]: no operator' lost || true)
test "$calls" -gt 100
test "$(grep -cE '^ +[A-F](-[A-F])+: .*(wire|busy|no operator)' lost)" = $((65 * (calls - local_calls)))
if grep '^  *[A-F-]*\([A-F]\)[A-F-]*\1' lost; then exit 1; fi

# With reserves, the report and a trial each count every time that the logs name one.
{
  until_december
  printf '%s\n' 'reserve all all' run 'calls quiet' 'calls market' 'calls gossip' trial
} | "$PROGRAM" --seed 1 > reserved

named=$(grep -c 'Ashby-Bramley circuits reserved' reserved)
test "$(grep -c "^Turned away by reserves: Ashby-Bramley $named," reserved)" = 2

# Every lost call tried a route through Foxley, unless it was within another village. Naming Foxley
# five million times takes under a second, and would take a minute if each went through the routes.
{
  until_december
  printf 'run\ncalls gossip lost'
  yes ' f' | head -n 5000000 | tr -d '\n'
  echo
} > orders

timeout 30 "$PROGRAM" --seed 1 < orders | sed '1,/^The game is over/d' > picked
test "$(grep -c ' rings ' picked)" = $((calls - $(grep -c '^ *[A-E]: no operator' lost || true)))

# With no operator at the hub and every circuit reserved, only a first choice that avoids it works.
{ until_december; printf '%s\n' 'dismiss c 12' 'reserve all all 9' map; } | "$PROGRAM" --seed 1 > map
grep -q '^However quiet it is, no call can get through from ' map
